import tasks
import test_server { NetworkMode }
import test_tabs { css }
import server/scenarios { kill, move_clock, start, wait }
import ./main { play }
import ./support/failover { backup, failover_answers, hosts, lag, promote }
import ./support/screen {
  Absence, correct_by_dialog, fill_in_by_dialog, instruction, leave_while, look_away, pass_check,
}
import ./support/team { start_run, team_at }

with scenarios

test "a check goes stale across a restart, and repeating it lets the run go on" {
  play(() => {
    team = team_at(promote)
    kill()
    wait(5m)
    start([])
    expect team.ann.complete(promote) fails e
      and e.message == "The check “Check replication lag” is stale. Repeat it first."
    team.ann.complete(lag)
    team.ann.complete(promote)
    expect team.shown().position == 4
  })
}

test "nobody but the holder records anything, not even a lead" {
  play(() => {
    team = team_at(backup)
    seen = team.ann.seen()
    refusal = "ann holds this run, so nothing was recorded."
    for other in [team.bo, team.lea] {
      expect other.client.send(Server.record.complete(seen, backup, ["bk"], "")) fails e
        and e.message == refusal
      expect other.client.send(Server.record.fail_check(seen, backup, "Bad")) fails e
        and e.message == refusal
      expect other.client.send(Server.record.set_value(seen, "Ticket", "1")) fails e
        and e.message == refusal
      expect other.client.send(Server.record.abandon(seen, "Bored")) fails e
        and e.message == refusal
    }
  })
}

test "a step isn't completed from a screen that showed an older value" {
  play(() => {
    team = team_at(backup)
    seen = team.ann.seen()
    team.ann.client.send(Server.record.set_value(seen, "Primary", "db-9"))
    expect team.ann.client.send(Server.record.complete(seen, backup, ["bk"], "")) fails e
      and e.code == "changed_elsewhere"
  })
}

test "a refused step saves none of its values" {
  play(() => {
    team = team_at(hosts)
    expect team.ann.complete(hosts, ["db-1", "", ""]) fails _
    expect team.shown().values.is_empty() and team.shown().steps[hosts].stamp is none
  })
}

test "of three devices that complete a step at once, one does" {
  play(() => {
    team = team_at(backup)
    call = Server.record.complete(team.ann.seen(), backup, failover_answers(backup), "")
    replies = tasks.map_index(3, _ => team.ann.client.post_call(call))
    expect replies.count(reply => reply.status() == 200) == 1 and team.shown().position == lag
  })
}

test "a failed check and an abandoned run need a reason, and the run then takes nothing more" {
  play(() => {
    team = team_at(backup)
    expect team.ann.fail_check(backup, " ") fails e and e.message == "Say what went wrong."
    expect team.ann.abandon("") fails e and e.message.starts_with("Say why")
    team.ann.abandon("The primary came back.")
    expect team.ann.complete(backup) fails e
      and e.message == "This run has ended, so nothing was recorded."
  })
}

test "a value or a reason that nobody can see is empty" {
  play(() => {
    team = team_at(hosts)
    expect team.ann.complete(hosts, ["\u{ad}", "db-2", ""]) fails e
      and e.message == "Enter a value for Primary."
    expect team.ann.abandon("\u{200b}") fails e and e.message.starts_with("Say why")
  })
}

// ## Through the page

fn lag_instruction(replica: Str) -> Text {
  "It passes if {replica} is less than 5 seconds behind db-1, or has already been promoted. "
    + "In that case, enter “promoted” as the lag."
}

test "an operator sees one filled-in instruction at a time, from start to finish" with test_tabs {
  play(() => {
    tab = team_at(0).bo.client.open_tab("/runbooks")
    tab.click("Database failover")
    tab.click("Start a run")
    tab.type("Primary", "pg-a")
    tab.type("Replica", "pg-b")
    tab.click("Complete step")
    expect instruction(tab)
      == "Find the newest backup of pg-a. It passes if it's verified and under an hour old."
    expect tab.has_text(css(".step-card"), "dbctl backup latest --host pg-a --verify")
    pass_check(tab, "Backup ID", "bk-1")
    pass_check(tab, "Lag", "1s")
    expect instruction(tab)
      == "Fence pg-a and promote pg-b. If that goes wrong, roll back, or else restore bk-1."
    tab.type("Timeline", "7")
    tab.click("Complete step")
    tab.click("Complete step")

    expect tab.is_visible("Ticket is still empty, so this step has to wait.")
      and not tab.is_visible("Complete step")
    expect not tab.has_text(css(".step-card"), "Copy")
      and not tab.is_visible("Checks still relied on")
    fill_in_by_dialog(tab, "Ticket", "OPS-4")
    expect instruction(tab) == "Say in OPS-4 that pg-b is now the primary, on timeline 7."
    tab.click("Complete step")
    expect tab.is_visible("This run is finished")
  })
}

test "an operator is sent back to each stale check, and keeps what they had typed" with test_tabs {
  set_time_limit(3m)
  play(() => {
    team = team_at(promote)
    tab = team.ann.open_run()
    tab.type("Timeline", "7")
    look_away(tab, 30m)
    expect tab.texts(css(".sent-back"))
      == ["This check has gone stale. It has to pass again before step 4, Promote the replica."]
    expect instruction(tab).starts_with("Find the newest backup")
      and not tab.is_visible("Complete step")
    expect tab.is_disabled("Record check") and tab.value("Backup ID") == ""
    pass_check(tab, "Backup ID", "bk-8")
    pass_check(tab, "Lag", "3s")

    expect instruction(tab)
      == "Fence db-1 and promote db-2. If that goes wrong, roll back, or else restore bk-8."
    tab.click("Complete step")
    expect team.shown().values.get("Timeline") == "7"
  })
}

test "a check counts down and goes stale on time with the network down" with test_tabs {
  play(() => {
    team = team_at(promote)
    tab = team.ann.open_run()
    tab.set_network(:offline)
    wait(4m + 45s)
    expect tab.texts(css(".relied-on .badge")) == ["25:15 left", "0:15 left"]
    wait(16s)
    expect instruction(tab) == lag_instruction("db-2")
  })
}

test "a step is completed once, whatever the network does" with test_tabs {
  play(() => {
    team = team_at(promote)
    tab = team.ann.open_run()
    tab.type("Timeline", "7")
    tab.set_network(each(:lost_request(1), :lost_reply(1), :repeat(5s)))
    tab.click("Complete step")
    wait(20s)
    expect team.shown().bookmark.revision == 5 and tab.is_visible("Step 5 of 6")
  })
}

test "a check that's repeated early and fails holds the run until it passes" with test_tabs {
  play(() => {
    team = team_at(promote)
    tab = team.ann.open_run()
    tab.click("Repeat Check replication lag")
    tab.click("It passed")
    tab.click("Back to step 4")
    expect instruction(tab).starts_with("Fence")
    tab.click("Repeat Check replication lag")
    expect tab.is_disabled("Record check")
    tab.click("It failed")
    tab.type("What happened", "It's 40 seconds behind.")
    tab.click("Record check")
    expect tab.has_text(css(".sent-back"), "This check failed.")
      and not tab.is_visible("Back to step 4")
    expect tab.texts(css(".checks .badge"))[1] == "Failed"
    pass_check(tab, "Lag", "1s")
    expect instruction(tab).starts_with("Fence")
  })
}

test "correcting a value sends the operator back to the check that used it" with test_tabs {
  play(() => {
    team = team_at(promote)
    tab = team.ann.open_run()
    expect not tab.is_visible("Change Backup ID")
    correct_by_dialog(tab, "Replica", "db-3")
    expect instruction(tab) == lag_instruction("db-3")
    expect tab.texts(css(".values dt")) == ["Primary", "Replica", "Ticket", "Backup ID", "Lag"]
    expect tab.texts(css(".values dd")) == ["db-1", "db-3", "Empty", "bk-7", "2s Recheck"]
    expect tab.texts(css(".outline-steps [aria-current] .title")) == ["Promote the replica"]
    expect tab.count(css(".outline-steps .done")) == 3
    expect tab.texts(css(".outline-steps .stale .title")) == ["Check replication lag"]
  })
}

test "Back doesn't give a check its minutes again when the network is down" with test_tabs {
  play(() => {
    team = team_at(promote)
    wait(4m + 50s)
    tab = team.ann.open_run()
    _ = leave_while(team, tab, :back_button, () => {
      wait(1m)
      tab.set_network(:offline)
    })

    expect instruction(tab) == lag_instruction("db-2")
  })
}

test "wherever an operator has been, a countdown goes on from the true time" with test_tabs {
  play(() => {
    team = team_at(promote)
    _ = start_run(team.ann.client, team.runbook, backup, "Billing")
    tab = team.ann.open_run()
    (is_at_other_run, network) = (each(false, true), each(NetworkMode.ok, NetworkMode.offline))
    tab.click("Runs")
    wait(20s)
    if is_at_other_run { tab.click(css(".run-card", showing: "Billing")) }
    wait(20s)
    tab.set_network(network)
    if is_at_other_run { tab.back() }
    tab.back()
    wait(5700ms)  // The page's clock ticks twice a second, so this keeps clear of a whole one.
    expect tab.texts(css(".checks .badge")) == ["29:15 left", "4:15 left"]
  })
}

test "a countdown follows the server when its clock is set back" with test_tabs {
  play(() => {
    team = team_at(backup)
    first = team.ann.open_run()
    tab = leave_while(team, first, each(Absence.all), () => move_clock(-1h))
    wait(3s)
    pass_check(tab, "Backup ID", "bk-1")
    expect tab.texts(css(".checks .badge")) == ["30:00 left"]
  })
}

test "text that doesn't fit stops a step's form, which says why" with test_tabs {
  set_time_limit(3m)
  play(() => {
    team = team_at(promote)
    tab = team.ann.open_run()
    tab.type("Timeline", "7")
    (field, text, why) = each(
      ("Timeline", Text("7\u{202e}12"), "with no tabs or hidden marks"),
      ("Timeline", "7".repeat(501), "up to 500 characters"),
      ("What happened", "x".repeat(2001), "Keep this to 2,000 characters."),
    )

    tab.type(field, text)
    tab.click("Complete step")
    expect team.shown().position == promote and tab.has_text(css(".outcome"), why)
  })
}
