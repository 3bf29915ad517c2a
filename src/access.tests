import calls { Seen }
import server/access_test { Customer }
import server/scenarios { anonymous }
import server/two_worlds
import ../share/writing { Heading }
import ./drafts
import ./example
import ./main { play }
import ./people
import ./runbooks
import ./support/accounts { invited, signed_in }
import ./support/drafting { draft_step, retitle }
import ./support/failover { backup, failover_answers, hosts, lag }
import ./support/switchover { measure }
import ./support/team { publish_sample, start_run }

// This fails if a user can see or change what's another's, or use what's only for staff. It finds
// each export by itself, so only what's meant to be shared is listed.
test "each route keeps users apart" with scenarios {
  set_time_limit(5m)
  access_test.run(play, set_up_users, [
    :shared("/_calls/account/join"),
    :shared("/_calls/reset/*"),
    :shared("/_calls/runs/* /_calls/board/* /_calls/log/of_run"),
    :shared("/_calls/runbooks/list"),
    :shared("/_calls/runbooks/latest"),
    :shared("/_calls/handover/colleagues /_calls/handover/take_over"),

    // A refusal names the holder, as the run's screen does.
    :shared_reply("/_calls/record/* /_calls/handover/hand_over"),
    :shared_input("/_calls/handover/hand_over", "to"),
  ])
}

// The test above lets a `:shared` route send anything. This one plays a scene twice, changing only
// a secret, and fails if any route then sends an outsider something different.
test "only leads and admins can tell what a member's email address is" with scenarios {
  set_time_limit(5m)
  two_worlds.run(play, worlds => {
    (admin, (bo, _)) = (signed_in("admin"), invited("bo"))
    _ = worlds.secretly_either(
      owner: admin,
      outsiders: [bo, anonymous()],
      () => admin.post_call(Server.people.invite("Ann", "ann@example.com", :operator)),
      () => admin.post_call(Server.people.invite("Ann", "amy@example.com", :operator)),
    )
  })
}

test "an operator can't tell what's in a draft, or that one has changed" with scenarios {
  set_time_limit(5m)
  two_worlds.run(play, worlds => {
    ((lea, _), (ann, _)) = (invited("lea", :lead), invited("ann"))

    // Publishing is tried with each part of a runbook changed in turn, so a longer one is too much
    // for the test to hold.
    undoing = draft_step("Forget the hosts", undoes: "Name the hosts")
    steps = example.failover().steps[..=backup] + [undoing]
    runbook = publish_sample(lea, :custom(steps, [failover_answers(hosts)]))
    id = runbook.id
    _ = worlds.secretly_either(
      owner: lea,
      outsiders: [ann, anonymous()],
      () => {
        retitle(lea, id, "Close the data center")
        lea.post_call(Server.drafts.create_example())
      },
      () => {
        retitle(lea, id, "Test")
        lea.post_call(Server.drafts.create(Heading { title: "Revoke Ann's keys" }))
      },
    )

    // The test can't make up arguments for these by itself.
    taker = start_run(lea, runbook, backup, "Orders").beside(ann)
    taker.take_over()
    taker.fail_check(backup)
    taker.set_value("Ticket", "OPS-1")
    taker.hand_over(none)
    drill = start_run(ann, runbook, backup)
    drill.roll_back(none)
    drill.abandon()
    published = ann.send(Server.runbooks.latest(id)) else never
    _ = ann.post_call(Server.runbooks.discard_draft(id, Seen.of(published.procedure)))
  })
}

// What a lead may use comes after `except`, so a route that's added later has to refuse them too.
const only_for_admins = """
  /_calls/people/* except /_calls/people/list /_calls/people/invite /_calls/people/withdraw
  /_calls/people/set_disabled
  """

// This is called for each of two users, on one server. If the test can't make an export work, it
// prints a line to add here, and a release waits for that.
fn set_up_users(name: Str) -> Customer {
  (user, signed_out, admin) = (invited(name).0, invited("old-{name}").0, signed_in("admin"))
  expect signed_out.post("/_calls/sign_out", "").status() == 204
  ((clerk, _), (leaver, leaver_id)) =
    (invited("clerk-{name}", :lead), invited("left-{name}", :lead))
  start_run(user, publish_sample(clerk, :switchover), measure).roll_back(none)
  runbook = publish_sample(clerk)
  clerk.send(Server.drafts.move_step(runbook.id, "lag", "promote"))
  holder = start_run(user, runbook, hosts, label: name)
  holder.complete(hosts, done_at: Clock.now())
  holder.complete(backup)
  holder.fail_check(lag)
  holder.set_value("Ticket", "OPS-1")
  Customer {
    people: [user],
    staff: [copy admin, copy clerk],  // They may see every user's data.
    staff_only: [
      "/_calls/people/*",
      "/_calls/drafts/*",
      "/_calls/runbooks/* except /_calls/runbooks/list /_calls/runbooks/latest",
    ],
    refused: [(signed_out, "/_calls/account/my_name"), (clerk, only_for_admins)],
    leavers: [(leaver, admin.new_call(Server.people.set_disabled(leaver_id, true)))],
  }
}
