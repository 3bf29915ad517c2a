import tasks
import test_tabs { BrowserTab, css }
import server/scenarios { becomes_true, kill, start, wait }
import ./main { play }
import ./people
import ./record
import ./support/failover { backup, failover_answers, promote, repoint }
import ./support/screen { instruction, pass_check }
import ./support/team { Team, Trip, team_at }

with scenarios

test "after a handover only the new holder can record, even across a restart" {
  play(() => {
    team = team_at(backup)
    team.ann.hand_over(team.bo_id)
    kill()
    start([])
    expect team.ann.complete(backup) fails e
      and e.message == "bo holds this run, so nothing was recorded."
    expect team.ann.hand_over(team.bo_id) fails e and e.kind is :forbidden
    team.bo.complete(backup)
  })
}

// Ann loses the run, and gets it back just as it was.
fn go_and_come_back(team: Team, trip: Trip, away_for: Duration = 0s) {
  (ann, bo) = (team.ann, team.bo)
  match trip {
    :handed_over => {
      ann.hand_over(team.bo_id)
      wait(away_for)
      bo.hand_over(team.ann_id)
    }
    :taken_over => {
      bo.take_over()
      wait(away_for)
      ann.take_over()
    }
    :put_down => {
      ann.hand_over(none)
      wait(away_for)
      ann.take_over("")
    }
  }
}

test "what a screen sent before a handover is refused even after the run has come back" {
  play(() => {
    team = team_at(backup)
    (ann, seen) = (team.ann, team.ann.seen())
    go_and_come_back(team, each(Trip.all))
    before = team.shown().bookmark

    refusal = "changed_elsewhere"
    expect ann.client.send(
      Server.record.complete(seen, backup, failover_answers(backup), "")
    ) fails e and e.code == refusal
    expect ann.client.send(Server.record.fail_check(seen, backup, "Bad")) fails e
      and e.code == refusal
    expect ann.client.send(Server.record.set_value(seen, "Ticket", "1")) fails e
      and e.code == refusal
    expect ann.client.send(Server.record.abandon(seen, "Bored")) fails e and e.code == refusal
    expect ann.client.send(Server.handover.hand_over(seen, team.bo_id, "")) fails e
      and e.code == refusal
    expect ann.client.send(Server.handover.hand_over(seen, none, "")) fails e and e.code == refusal
    expect team.bo.client.send(Server.handover.take_over(seen, "Mine")) fails e
      and e.code == refusal
    expect team.shown().bookmark == before
    ann.complete(backup)
  })
}

test "of three people who pick up a waiting run at once, one gets it" {
  play(() => {
    team = team_at(backup)
    team.ann.hand_over(none)
    expect team.ann.complete(backup) fails e and e.message.starts_with("Nobody holds")

    everyone = [team.ann, team.bo, team.lea]
    taking = Server.handover.take_over(team.bo.seen(), "Mine")
    replies = tasks.map_index(3, i => everyone[i].client.post_call(taking))
    expect replies.count(reply => reply.status() == 200) == 1
    for i, person in everyone {
      expect (person.shown().standing is :mine) == (replies[i].status() == 200)
    }
  })
}

test "if a step races a takeover, just one of them is saved" {
  play(() => {
    team = team_at(backup)
    (seen, anns_turn) = (team.ann.seen(), each(0, 1))
    _ = tasks.map_index(2, i => if i == anns_turn {
      team.ann.client.post_call(Server.record.complete(seen, backup, failover_answers(backup), ""))
    } else {
      team.bo.client.post_call(Server.handover.take_over(seen, "Ann is away"))
    })

    shown = team.shown()
    expect (shown.position, shown.standing) is (2, :mine) | (1, :held_by(_))
  })
}

test "a run whose holder has been disabled can be taken over, with a reason" {
  play(() => {
    Team { lea, ann_id, bo, .. } = team_at(backup)
    lea.client.send(Server.people.set_disabled(ann_id, true))
    expect bo.take_over(" ") fails e and e.message == "Say why you're taking over."
    bo.take_over("Ann has left.")
    expect bo.take_over() fails e and e.message == "You already hold this run."
    bo.abandon()
    expect lea.take_over() fails e and e.message == "This run has ended."
  })
}

test "a run is handed only to a colleague who can sign in" {
  play(() => {
    Team { lea, ann, ann_id, bo_id, .. } = team_at(backup)
    lea.client.send(Server.people.set_disabled(bo_id, true))
    lea.client.send(Server.people.invite("cy", "cy@example.com", :operator))
    cy = copy (lea.client.send(Server.people.list()).first_where(it => it.is_invited) else never)
    expect ann.client.send(Server.handover.colleagues()).map(it => copy it.name) == ["Admin", "lea"]
    for to in [ann_id, bo_id, cy.id, Text("nobody")] {
      expect ann.hand_over(to) fails e and e.kind is :invalid
    }
  })
}

// ## Through the page

test "a colleague who is handed a run sees its position, its values and what to repeat"
    with test_tabs {
  play(() => {
    team = team_at(promote)
    wait(6m)
    anns = team.ann.open_run()
    anns.click("Hand over…")
    anns.type("To", "bo")
    anns.type("What they should know", "My shift is over.")
    anns.click("Hand over")
    expect anns.has_text(css(".holder-bar"), "bo holds this run") and anns.count(css("form")) == 0
    expect not anns.is_visible("Change Primary")
      and not anns.is_visible("Repeat Confirm the backup")

    bos = team.bo.open_run()
    expect bos.has_text(css(".step-card"), "Copy") and not anns.has_text(css(".step-card"), "Copy")
    expect bos.is_visible("You hold this run. It's at step 4 of 6, with 1 check to repeat.")
    expect bos.texts(css(".briefing p")) == ["My shift is over."]
    expect bos.texts(css(".checks .badge")) == ["24:00 left", "Stale"]
    expect bos.texts(css(".values dd")) == ["db-1", "db-2", "Empty", "bk-7", "2s Recheck"]
    pass_check(bos, "Lag", "1s")
    expect instruction(bos).starts_with("Fence db-1")
    expect bos.is_visible("You hold this run. It's at step 4 of 6.")
    bos.type("Timeline", "7")
    bos.click("Complete step")
    expect bos.count(css(".briefing")) == 0
  })
}

test "a press that's overtaken by a takeover records nothing, and says why" with test_tabs {
  play(() => {
    team = team_at(promote)
    (anns, bos) = (team.ann.open_run(), team.bo.open_run())
    bos.click("Take over…")
    bos.type("Why you're taking over", "Ann's line has dropped.")
    anns.type("Timeline", "7")
    anns.set_network(:late_request(1500ms))
    anns.click("Complete step")
    bos.click("Take over")

    expect becomes_true(
      5s,
      () => anns.has_text(css("body"), "bo holds this run, so nothing was recorded."),
    )
    expect not anns.is_visible("Complete step") and bos.is_visible("Complete step")
    expect team.shown().position == promote and not team.shown().values.has("Timeline")
  })
}

test "a press that's overtaken by a handover there and back records nothing" with test_tabs {
  play(() => {
    team = team_at(promote)
    tab = team.ann.open_run()
    tab.type("Timeline", "7")
    tab.set_network(:late_request(1500ms))
    tab.click("Complete step")
    go_and_come_back(team, :handed_over)

    expect becomes_true(5s, () => tab.has_text(css("body"), "has changed since you saw it"))
    expect team.shown().position == promote and not team.shown().values.has("Timeline")
  })
}

test "a press is stopped once if another device has just changed the instruction" with test_tabs {
  play(() => {
    team = team_at(backup)
    tab = team.ann.open_run()
    team.ann.set_value("Primary", "db-9")
    wait(3s)
    pass_check(tab, "Backup ID", "bk-1")
    expect tab.has_text(css("body"), "has changed since") and team.shown().position == backup
  })
}

test "a press for a step that a colleague has since done doesn't complete the next" with test_tabs {
  play(() => {
    team = team_at(promote)
    (tab, bo) = (team.ann.open_run(), team.bo)
    bo.take_over()
    bo.complete(promote)
    bo.hand_over(team.ann_id)
    wait(2s)
    tab.click("Complete step")
    expect team.shown().position == repoint and tab.has_text(css("body"), "has changed since")
  })
}

type Elsewhere = step_done | value_changed | check_repeated | trip(Trip)

// Fills in whichever of the example's steps is showing, and presses its button.
fn press_on(tab: BrowserTab) {
  if tab.is_visible("It passed") { tab.click("It passed") }
  field = css(".value-fields input")
  if tab.is_visible(field) { tab.type(field, "1") }
  tab.click(css(".outcome button"))
}

test "whatever was done on another screen, the next press is stopped once" with test_tabs {
  play(() => {
    position = each(backup, promote)
    team = team_at(position)
    tab = team.ann.open_run()
    changes: List<Elsewhere> = [:step_done, :value_changed, :check_repeated]
    match each(changes + Trip.all.map(trip => Elsewhere.trip(trip))) {
      :step_done => team.ann.complete(position)
      :value_changed => team.ann.set_value("Ticket", "OPS-1")
      :check_repeated => {
        team.ann.fail_check(backup)
        team.ann.complete(backup)
      }
      :trip(trip) => go_and_come_back(team, trip, away_for: 2s)
    }

    revision = team.shown().bookmark.revision
    for saved in [0, 1] {
      wait(2s)
      press_on(tab)
      expect team.shown().bookmark.revision == revision + saved
    }
  })
}

test "a colleague who was watching when they got the run isn't stopped" with test_tabs {
  play(() => {
    team = team_at(backup)
    tab = team.bo.open_run()
    team.ann.complete(backup)
    wait(2s)
    team.ann.hand_over(team.bo_id)
    for _ in 0..2 {
      wait(2s)
      press_on(tab)
    }

    expect team.shown().position == repoint
  })
}
