// Rolling back a run of `switchover`, through its screen.
import test_tabs { BrowserTab, css }
import server/scenarios { becomes_true, kill, start, wait }
import ./handover
import ./main { play }
import ./record
import ./support/screen {
  change_warnings, doubt_warning, doubt_warnings, fill_in_by_dialog, instruction, pass_check,
}
import ./support/switchover { drop, finish, freeze, measure, reach, restore, switch, verify }
import ./support/team { team_at }

with scenarios

const wasnt = "It wasn't carried out"
const may_have_been = "It may have been"

fn to_come(tab: BrowserTab) -> List<Text> { tab.texts(css(".to-come .title")) }

fn confirm(tab: BrowserTab) {
  tab.type("Why you're rolling it back", "Errors are up.")
  tab.click("Start rollback")
}

test "the holder sees what a rollback would do, and follows it to its end" with test_tabs {
  play(() => {
    team = team_at(drop, :switchover)
    wait(10m)
    tab = team.ann.open_run()
    expect tab.has_text(css(".step-card"), "Point of no return") and tab.is_visible("Step 6 of 7")
    tab.click("Roll back…")
    expect tab.has_text(css("dialog"), "Was step 6, Drop, carried out?")
      and tab.is_disabled("Start rollback")
    tab.click(may_have_been)
    expect tab.has_text(css("dialog"), "is a point of no return")
      and tab.is_disabled("Start rollback")
    tab.click(wasnt)
    expect to_come(tab) == ["Reach", "Restore", "Unfreeze"]
      and tab.texts(css(".not-undone li")) == ["Step 1, Pick"]
    tab.click("Start rollback")
    expect not team.shown().has_rollback
    confirm(tab)

    expect not tab.is_visible("Roll back…") and not tab.is_visible("Repeat Measure")
    expect tab.has_text(css(".holder-bar"), "It's rolling back, at step 5.1 (1 of 3).")
    expect tab.texts(css(".dropped .title")) == ["Drop", "Finish"]
    expect instruction(tab) == "Reach db-1." and tab.is_visible("Undoes step 5, Switch")
    pass_check(tab)
    expect instruction(tab) == "Restore bk-7 to 12."
      and tab.is_visible("Rollback step 5.2 (2 of 3)")
    expect tab.texts(css(".rollback-outline .done .title")) == ["Reach"]
    tab.click("Complete step")
    expect instruction(tab) == "Unfreeze db-1." and tab.is_visible("Undoes step 3, Freeze")
    tab.click("Complete step")
    expect tab.is_visible("This run was rolled back") and not tab.is_visible("Change Old")
  })
}

test "after a failed check, the holder is asked only for a reason" with test_tabs {
  play(() => {
    team = team_at(measure, :switchover)
    team.ann.fail_check(measure)
    tab = team.ann.open_run()
    tab.click("Roll back…")
    expect not tab.is_visible(wasnt) and to_come(tab) == ["Unfreeze"]
    confirm(tab)
    expect instruction(tab) == "Unfreeze db-1." and not tab.is_visible("Checks still relied on")
    expect tab.texts(css(".rollback-notice strong"))
      == ["ann started a rollback at step 4, Measure"]
  })
}

test "the holder's answer decides what's covered, and takes the warning's place for everyone"
    with test_tabs {
  play(() => {
    team = team_at(switch, :switchover)
    team.ann.set_value("Old", "db-0")
    team.ann.complete(verify)
    (tab, is_covered) = (team.ann.open_run(), each(false, true))
    expect doubt_warnings(tab) == [doubt_warning("5, Switch", "ann", "9:00")]
    tab.click("Roll back…")
    tab.click(if is_covered { may_have_been } else { wasnt })
    expect to_come(tab).join(" ") == if is_covered { "Reach Restore Unfreeze" } else { "Unfreeze" }
    confirm(tab)

    bos = team.bo.open_run()
    said = if is_covered { "may have been" } else { "wasn't" }
    headline = "ann started a rollback at step 5, Switch, and said that it {said} carried out"
    expect bos.texts(css(".rollback-notice :is(strong, .prose)")) == [headline, "Errors are up."]
    expect bos.texts(css(".log li:first-child :is(.headline, .note)"))
      == [headline, "Errors are up."]
    expect doubt_warnings(bos).is_empty()
      and bos.texts(css(".values dt")).has("Timeline") == is_covered
    if not is_covered { return }

    pass_check(tab)
    expect team.ann.complete(restore) fails e
      and e.message == "Timeline is still empty. Fill it in first."
    fill_in_by_dialog(tab, "Timeline", "7")
    expect instruction(tab) == "Restore bk-7 to 7." and doubt_warnings(tab).is_empty()
    tab.click("Complete step")
    expect instruction(tab) == "Unfreeze db-0."
  })
}

test "a rollback sends the holder back to a check, and says what its step was done with"
    with test_tabs {
  play(() => {
    team = team_at(drop, :switchover)
    wait(40m)
    expect team.shown().steps.all(step => not step.is_still_needed)
    team.ann.roll_back(:not_carried_out)
    tab = team.ann.open_run()
    pass_check(tab)
    expect team.ann.complete(restore) fails e
      and e.message == "The check “Verify” is stale. Repeat it first."
    expect tab.texts(css(".sent-back"))
      == ["This check has gone stale. It has to pass again before step 5.2, Restore."]
    pass_check(tab, "Backup ID", "bk-8")
    expect instruction(tab) == "Restore bk-8 to 12." and doubt_warnings(tab).is_empty()
    expect change_warnings(tab) == ["Switch was done with bk-7 as Backup ID, which is now bk-8."]
    tab.click("Complete step")
    expect instruction(tab) == "Unfreeze db-1." and not tab.is_visible(css(".changed-value"))
  })
}

test "a value is compared with its step's completion, or else with the step's first offer"
    with test_tabs {
  play(() => {
    team = team_at(switch, :switchover)
    (ann, is_completed) = (team.ann, each(true, false))
    ann.set_value("New", "db-3")
    ann.complete(measure)
    if is_completed { ann.complete(switch) }
    ann.roll_back(if is_completed { :not_carried_out } else { :may_have_been })
    ann.set_value("New", "db-4")

    (how, was) = if is_completed { ("done", "db-3") } else { ("first offered", "db-2") }
    expect change_warnings(team.bo.open_run())
      == ["Switch was {how} with {was} as New, which is now db-4."]
    ann.set_value("New", was)
    expect team.shown().steps[switch].changes.is_empty()
  })
}

test "a rollback is taken over with a warning, lasts through a restart, and can be abandoned"
    with test_tabs {
  set_time_limit(3m)
  play(() => {
    team = team_at(drop, :switchover)
    wait(10m)
    team.ann.roll_back(:not_carried_out)
    team.ann.complete(reach)
    wait(1m)
    (anns, bos) = (team.ann.open_run(), team.bo.open_run())
    seen = team.ann.seen()
    team.bo.client.send(Server.handover.take_over(seen, "Ann's line has dropped."))
    expected = [doubt_warning("5.2, Restore", "ann", "9:10")]
    expect becomes_true(
      3s,
      () => doubt_warnings(anns) == expected and doubt_warnings(bos) == expected,
    )
    expect not anns.is_visible("Complete step")
    expect team.ann.client.send(Server.record.complete(seen, restore, [], "")) fails e
      and e.kind is :forbidden

    kill()
    start([])
    bos.reload()
    expect instruction(bos).starts_with("Restore") and doubt_warnings(bos) == expected
    bos.click("Abandon…")
    bos.type("Why you're abandoning it", "The backup is gone.")
    bos.click("Abandon run")
    expect bos.is_visible("This run was abandoned during its rollback, at step 5.2")
  })
}

test "a rollback that would be refused says why, and only the holder is offered one"
    with test_tabs {
  play(() => {
    team = team_at(freeze, :switchover)
    expect not team.bo.open_run().is_visible("Roll back…")
    tab = team.ann.open_run()
    tab.click("Roll back…")
    tab.click(wasnt)
    expect tab.has_text(css("dialog"), "There's nothing to roll back")
      and tab.is_disabled("Start rollback")

    for index in freeze..finish { team.ann.complete(index) }
    expect becomes_true(
      3s,
      () => tab.has_text(css("dialog"), "is a point of no return and has been completed"),
    )
    expect not tab.is_visible(wasnt) and tab.is_disabled("Start rollback")
  })
}

test "an answer about one step isn't taken for the next" with test_tabs {
  play(() => {
    team = team_at(switch, :switchover)
    tab = team.ann.open_run()
    tab.click("Roll back…")
    tab.click(wasnt)
    team.ann.complete(switch)
    expect becomes_true(3s, () => tab.has_text(css("dialog"), "Was step 6, Drop, carried out?"))
    expect not tab.is_checked(wasnt) and tab.is_disabled("Start rollback")
  })
}

test "a press that was meant for a main step doesn't complete a rollback step" with test_tabs {
  play(() => {
    team = team_at(freeze, :switchover)
    tab = team.ann.open_run()
    team.ann.roll_back(:may_have_been)
    expect becomes_true(3s, () => instruction(tab) == "Unfreeze db-1.")
    tab.click("Complete step")
    expect team.shown().standing is :mine
  })
}
