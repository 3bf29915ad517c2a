// What's typed or chosen for a step, until its writer records it.
import random
import test_tabs { BrowserTab, css, role }
import server/scenarios { wait }
import ./main { play }
import ./people
import ./support/accounts { sign_in_by_form, signed_in }
import ./support/clock { march }
import ./support/failover { backup, hosts, lag, promote, repoint }
import ./support/screen {
  Absence, correct_by_dialog, instruction, leave_while, look_away, pass_check,
}
import ./support/team { Team, Trip, start_run, team_at }

with scenarios, test_tabs

// ## A step that isn't a check

const fields: [Str] = ["Timeline", "What happened", "When it was done"]
const typed: List<Text> = ["t-7", "Fenced slowly", "2027-03-01T09:00"]

// Returns Ann's tab, where she has typed all three for the promotion.
fn typing_tab(team: Team) -> BrowserTab {
  tab = team.ann.open_run()
  for i, field in fields { tab.type(field, typed[i]) }
  tab
}

fn is_in_fields(tab: BrowserTab) -> Bool {
  tab.is_visible("Complete step") and fields.map(field => tab.value(field)) == typed
}

fn is_quoted(tab: BrowserTab) -> Bool { typed.all(text => tab.has_text(css(".unrecorded"), text)) }

fn has_no_trace(tab: BrowserTab) -> Bool {
  not tab.screen().contains("t-7") and not tab.screen().contains("Fenced slowly")
}

type Leaving = not_at_all | reload_while_fresh | reload_when_stale | back_when_stale

test "what was typed outlasts a stale check and a reload or Back, and goes once it's recorded" {
  set_time_limit(3m)
  play(() => {
    team = team_at(promote)
    tab = typing_tab(team)
    leaving = each(Leaving.all)
    if leaving is :reload_while_fresh { tab.reload() }
    look_away(tab, 6m)
    if leaving is :reload_when_stale { tab.reload() }
    if leaving is :back_when_stale {
      tab.click("History")
      tab.back()
    }

    pass_check(tab, "Lag", "1s")
    expect is_in_fields(tab)
    tab.click("Complete step")
    shown = team.shown()
    expect shown.values.get("Timeline") == "t-7" and shown.steps[promote].done_at == march("09:00")
    for _ in 0..2 {
      expect tab.is_visible("Step 5 of 6") and tab.texts(css(".log .note")) == ["Fenced slowly"]
      expect tab.value("What happened") == "" and tab.value("When it was done") == ""
      expect tab.texts(css(".unrecorded, #notices")).join("") == ""
      tab.reload()
    }
  })
}

test "after a takeover its writer can read it but not record it, and nobody else can read it" {
  set_time_limit(3m)
  play(() => {
    team = team_at(promote)
    tab = typing_tab(team)
    team.bo.take_over()
    tab.reload()
    expect is_quoted(tab) and tab.count(css("form")) == 0
    look_away(tab, 6m)
    expect is_quoted(tab)

    team.bo.complete(lag)
    bos = team.bo.open_run()
    expect has_no_trace(bos) and fields.all(field => bos.value(field) == "")
    team.bo.complete(promote)
    wait(2s)
    expect tab.is_visible("Step 5 of 6") and is_quoted(tab)
    expect tab.is_visible("Only you can see what you typed for step 4, Promote the replica.")
    tab.reload()
    expect is_quoted(tab)

    tab.click("Sign out")
    expect tab.stored_keys(:unsent).is_empty()
    sign_in_by_form(tab, "bo", "a-password")
    tab.visit(team.ann.address())
    expect tab.is_visible("Complete step") and has_no_trace(tab)
  })
}

test "what was typed can be read once a rollback has started" {
  play(() => {
    team = team_at(promote)
    tab = typing_tab(team)
    tab.click("Roll back…")
    tab.click("It may have been")
    tab.type("Why you're rolling it back", "It hung.")
    tab.click("Start rollback")
    expect tab.is_visible("Undoes step 4, Promote the replica") and is_quoted(tab)
    tab.reload()
    expect is_quoted(tab)
  })
}

test "its writer finds it in the fields after being disabled, enabled and signing in again" {
  play(() => {
    team = team_at(promote)
    tab = typing_tab(team)
    signed_in("admin").send(Server.people.set_disabled(team.ann_id, true))
    wait(5s)
    expect tab.is_visible("Your session has ended.")
    team.lea.client.send(Server.people.set_disabled(team.ann_id, false))
    sign_in_by_form(tab, "ann", "a-password")
    expect is_in_fields(tab)
  })
}

test "it's in the fields when the run comes back, though a colleague has corrected a value" {
  play(() => {
    team = team_at(promote)
    tab = typing_tab(team)
    team.ann.hand_over(team.bo_id)
    wait(2s)
    team.bo.set_value("Replica", "db-3")
    wait(2s)
    team.bo.complete(lag)
    team.ann.take_over()
    wait(2s)
    expect instruction(tab).starts_with("Fence db-1 and promote db-3.") and is_in_fields(tab)
  })
}

test "someone who signs in on a tab whose session has ended doesn't see its text" {
  play(() => {
    team = team_at(promote)
    tab = typing_tab(team)
    team.lea.client.send(Server.people.set_disabled(team.ann_id, true))
    team.bo.take_over()
    wait(5s)
    sign_in_by_form(tab, "bo", "a-password")
    expect tab.is_visible("Complete step") and has_no_trace(tab)
  })
}

test "a press that never arrives, or is overtaken by a takeover, loses nothing at a reload" {
  play(() => {
    team = team_at(promote)
    (tab, is_taken) = (typing_tab(team), each(false, true))
    tab.set_network(if is_taken { :late_request(1500ms) } else { :offline })
    tab.click("Complete step")
    if is_taken { team.bo.take_over() }
    wait(40s)
    tab.set_network(:ok)
    tab.reload()
    expect team.shown().position == promote
    expect if is_taken { is_quoted(tab) } else { is_in_fields(tab) }
  })
}

test "each of a step's values is kept under its own name, even one that doesn't fit" {
  play(() => {
    team = team_at(hosts)
    tab = team.ann.open_run()
    tab.type("Replica", "db-\u{202e}2")
    tab.type("Ticket", "OPS-1")
    team.bo.take_over()
    tab.reload()
    expect tab.texts(css(".unrecorded :is(dt, dd)"))
      == ["Replica", "db-\u{202e}2", "Ticket", "OPS-1"]

    team.ann.take_over()
    tab.reload()
    expect ["Primary", "Replica", "Ticket"].map(it => tab.value(it))
      == ["", "db-\u{202e}2", "OPS-1"]
  })
}

test "what was typed in one run isn't shown in another" {
  play(() => {
    team = team_at(promote)
    tab = typing_tab(team)
    tab.visit(start_run(team.ann.client, team.runbook, promote, "Billing").address())
    expect tab.is_visible("Step 4 of 6") and has_no_trace(tab)
    tab.back()
    expect is_in_fields(tab)
  })
}

test "however its screen was left, a step that isn't a check keeps what was typed" {
  play(() => {
    team = team_at(promote)
    first = team.ann.open_run()
    first.type("Timeline", "7")
    wait(5s)
    tab = leave_while(team, first, each(Absence.all), () => wait(5s))
    expect tab.value("Timeline") == "7"
  })
}

test "a time that was typed stays on its writer's screen after a handover" {
  play(() => {
    team = team_at(repoint)
    tab = team.ann.open_run()
    tab.type("When it was done", "2027-03-01T09:00")
    team.ann.hand_over(team.bo_id)
    wait(2s)
    expect tab.texts(css(".unrecorded :is(dt, dd)"))
      == [Text("When it was done"), "2027-03-01T09:00"]
    expect team.bo.open_run().value("When it was done") == ""
  })
}

// ## A check

test "a verdict that was chosen for one host isn't kept for another" {
  play(() => {
    team = team_at(lag)
    tab = team.ann.open_run()
    tab.click("It passed")
    wait(5s)
    expect tab.is_checked("It passed")
    correct_by_dialog(tab, "Replica", "db-3")
    expect not tab.is_checked("It passed") and tab.is_disabled("Record check")
  })
}

test "however its screen was left, a result is only offered for its own host" {
  play(() => {
    (team, absence) = (team_at(lag), each(Absence.all))
    first = team.ann.open_run()
    first.click("It passed")
    first.type("Lag", "1s of db-2")
    first.type("What happened", "It was slow to answer.")
    if absence is not :link or each(true, false) {
      wait(5s)  // A real browser takes a moment to store it, which a link mustn't need.
    }

    tab = leave_while(team, first, absence, () => { team.ann.set_value("Replica", "db-3") })

    expect instruction(tab).starts_with("It passes if db-3")
    expect tab.is_disabled("Record check") and tab.value("Lag") == ""
    expect tab.screen().contains("It was slow to answer.")
    if absence is :link { expect tab.has_text(css("#notices"), "1s of db-2") }
  })
}

test "however its screen was left, a pass is only offered for its check's minutes" {
  set_time_limit(3m)
  play(() => {
    team = team_at(lag)
    first = team.ann.open_run()
    first.click("It passed")
    first.type("Lag", "1s")
    tab = leave_while(team, first, each(Absence.all), () => wait(5m))
    expect tab.is_disabled("Record check") and not tab.is_checked("It passed")

    wait(1s)
    pass_check(tab, "Lag", "2s")
    expect team.shown().position == promote
  })
}

test "a pass that isn't recorded lasts all of its minutes, and a failure lasts longer" {
  set_time_limit(3m)
  play(() => {
    (team, has_passed) = (team_at(lag), each(true, false))
    tab = team.ann.open_run()
    tab.click(if has_passed { "It passed" } else { "It failed" })
    look_away(tab, 4m + 55s)
    expect tab.is_enabled("Record check")
    wait(6s)
    expect tab.is_disabled("Record check") == has_passed
    expect tab.has_text(css(".outcome"), "so make the check again") == has_passed
  })
}

test "a failure that's being written up isn't lost when another check goes stale" {
  play(() => {
    team = team_at(promote)
    wait(29m + 50s)
    tab = team.ann.open_run()
    tab.click("It failed")
    tab.type("What happened", "It's 40 seconds behind.")
    wait(15s)
    pass_check(tab, "Backup ID", "bk-8")
    expect tab.value("What happened") == "It's 40 seconds behind."
  })
}

// ## Both kinds

type Detour = backup_expires | primary_changes | backup_chosen

test "whichever form a detour interrupts, its note is there afterwards" {
  play(() => {
    // These are a check's first try, its repeat when it's stale or early, and a plain step.
    (position, is_lag_fresh, is_early) = each(
      (lag, false, false),
      (promote, false, false),
      (promote, true, true),
      (promote, true, false),
    )

    team = team_at(position)
    wait(29m + 50s)
    if is_lag_fresh { team.ann.complete(lag) }
    tab = team.ann.open_run()
    if is_early { tab.click("Repeat Check replication lag") }
    tab.type("What happened", "Half a thought")
    detour = each(Detour.all)
    match detour {
      :backup_expires => wait(15s)
      :primary_changes => { correct_by_dialog(tab, "Primary", "db-9") }
      :backup_chosen => {}
    }

    tab.click("Repeat Confirm the backup")
    expect tab.value("What happened") == ""
    pass_check(tab, "Backup ID", "bk-8")
    if is_early {
      tab.click("Repeat Check replication lag")
    } else if is_lag_fresh and detour is :primary_changes {
      pass_check(tab, "Lag", "1s")  // This uses the primary too.
    }

    expect tab.value("What happened") == "Half a thought"
  })
}

test "however a run is lost, what was typed can be read but not recorded" {
  play(() => {
    (position, field) = each((backup, "Backup ID"), (promote, "Timeline"))
    team = team_at(position)
    tab = team.ann.open_run()
    tab.type(field, "x-41")
    tab.type("What happened", "Half done")
    trip = each(Trip.all)
    if trip is :taken_over {
      team.bo.take_over()
    } else {
      tab.click("Hand over…")
      if trip is :handed_over { tab.type("To", "bo") }
      tab.click("Hand over")
      expect tab.screen().contains("Half done")
    }

    wait(2s)
    expect tab.screen().contains("x-41") and tab.screen().contains("Half done")
    expect tab.count(css("form")) == 0

    // If the run comes back, a check has to be made afresh.
    team.ann.take_over()
    wait(2s)
    expect tab.value("What happened") == "Half done"
    expect tab.value(field) == if position == backup { "" } else { "x-41" }
  })
}

// ## Whatever happens

type Event =
  | write
  | record
  | dismiss
  | reload
  | back
  | link
  | check_fails
  | check_passes
  | changes_hands
  | bo_records
  | rolls_back
  | is_abandoned

// Makes the event happen in the run, unless the server refuses it or it's only in Ann's tab.
fn happen_elsewhere(team: Team, event: Event) {
  shown = team.shown()
  (holder, other) = if shown.standing is :mine { (team.ann, team.bo) } else { (team.bo, team.ann) }
  next = shown.steps.get(shown.position) else return
  match event {
    :check_fails => holder.fail_check(next.step.checks.last() else lag)
    :check_passes => {
      index = next.step.checks.first_where(it => shown.steps[it].freshness is not :fresh(_))
        else next.index
      if shown.steps[index].step.is_check() { holder.complete(index) }
    }
    :changes_hands => other.take_over()
    :bo_records => team.bo.complete(next.index)
    :rolls_back => holder.roll_back(shown.offer.map(_ => :may_have_been))
    :is_abandoned => holder.abandon()
    else => {}
  }
}

// How many times a text is in the step's fields or elsewhere on the screen, apart from the log and
// the known values, which have what was recorded.
fn times_shown(tab: BrowserTab, text: Str) -> Int {
  recorded = tab.texts(css(".log, .values, .instruction")).join(" ")
  tab.screen().split_text(text).size - recorded.split_text(text).size
}

// Gives `draw` the turn's number. After each event, Ann's tab has to show each text just once if
// she has neither recorded nor dismissed it, and otherwise not at all.
fn follow(team: Team, turns: Int, draw: fn(Int) -> Event) {
  tab = team.ann.open_run()
  var written = List<Text>(), kept = Map<Int, List<Text>>()
  for turn in 0..turns {
    (event, position) = (draw(turn), team.shown().position)
    has_form = tab.is_visible("Complete step")
    match event {
      :write if has_form => {
        names = fields[..2].filter(it => tab.is_visible(role(:field, it)))
        kept[position] = names.map(name => Text("{name}-{turn}."))
        for i, name in names { tab.type(name, kept[position][i]) }
        written.extend(kept[position])
      }
      :record if has_form => {
        tab.click("Complete step")
        if team.shown().position != position { _ = kept.swap_remove(position) }
      }
      :dismiss => if kept.keys().first_where(it => it != position or not has_form) is some(index) {
        nth = 1
          + (tab.texts(css(".unrecorded .draft")).find_where(it => it.contains(kept[index][0]))
            else never)
        tab.click(css(".unrecorded .draft:nth-of-type({nth}) button"))
        _ = kept.swap_remove(index)
      }
      :reload => tab.reload()
      :back => {
        tab.click("History")
        tab.back()
      }
      :link => {
        tab.click("Runs")
        tab.visit(team.ann.address())
      }
      else => happen_elsewhere(team, event) catch _ {}
    }

    wait(3s)  // The page drops keys for a moment after it has taken a field away.
    for text in written {
      expect times_shown(tab, text) == kept.values().count(texts => texts.has(text))
    }
  }

  bos = team.bo.open_run()
  for texts in kept.values() { expect texts.all(text => times_shown(bos, text) == 0) }
}

test "whatever happens, a text is shown once until it's recorded or dismissed" {
  set_time_limit(5m)
  play(() => {
    var rng = random.new(each(0..8))
    events = Event.all.filter(it => it is not :is_abandoned) + [:write, :write, :check_passes]
    follow(team_at(promote), 24, turn => match turn {
      0 => :write
      20 => :is_abandoned
      else => events[rng.below(events.size)]
    })
  })
}
