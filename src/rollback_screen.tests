// Rolling back a run of `switchover`, through its screen.
import test_tabs { BrowserTab, css }
import server/scenarios { becomes_true, kill, start, wait }
import ./handover
import ./main { play }
import ./offers { warning, warnings }
import ./record { instruction, pass_check }
import ./rollback { complete, roll_back, switchover_team }
import ./runs { seen_run }
import ./support/switchover { drop, finish, freeze, measure, reach, restore, switch, verify }

with scenarios

const wasnt = "It wasn't carried out"
const may_have_been = "It may have been"

fn to_come(tab: BrowserTab) -> List<Text> { tab.texts(css(".to-come .title")) }

fn confirm(tab: BrowserTab) {
  tab.type("Why you're rolling it back", "Errors are up.")
  tab.click("Start rollback")
}

fn pass(tab: BrowserTab) {
  tab.click("It passed")
  tab.click("Record check")
}

test "the holder sees what a rollback would do, and follows it to its end" with test_tabs {
  play(() => {
    team = switchover_team(drop)
    wait(10m)
    tab = team.ann.open_tab("/runs/{team.id}")
    expect tab.has_text(css(".step-card"), "Point of no return") and tab.is_visible("Step 6 of 7")
    tab.click("Roll back…")
    expect tab.has_text(css("dialog"), "Was step 6, Drop, carried out?")
      and tab.is_disabled("Start rollback")
    tab.click(may_have_been)
    expect tab.has_text(css("dialog"), "is a point of no return")
      and tab.is_disabled("Start rollback")
    tab.click(wasnt)
    expect to_come(tab) == ["Reach", "Restore", "Unfreeze"]
      and tab.texts(css(".not-undone li")) == ["Step 1, Pick"]
    tab.click("Start rollback")
    expect not team.shown().has_rollback
    confirm(tab)

    expect not tab.is_visible("Roll back…") and not tab.is_visible("Repeat Measure")
    expect tab.has_text(css(".holder-bar"), "It's rolling back, at step 5.1 (1 of 3).")
    expect tab.texts(css(".dropped .title")) == ["Drop", "Finish"]
    expect instruction(tab) == "Reach db-1." and tab.is_visible("Undoes step 5, Switch")
    pass(tab)
    expect instruction(tab) == "Restore bk-7 to 12."
      and tab.is_visible("Rollback step 5.2 (2 of 3)")
    expect tab.texts(css(".rollback-outline .done .title")) == ["Reach"]
    tab.click("Complete step")
    expect instruction(tab) == "Unfreeze db-1." and tab.is_visible("Undoes step 3, Freeze")
    tab.click("Complete step")
    expect tab.is_visible("This run was rolled back") and not tab.is_visible("Change Old")
  })
}

test "after a failed check, the holder is asked only for a reason" with test_tabs {
  play(() => {
    team = switchover_team(measure)
    team.ann.send(Server.record.fail_check(seen_run(team.ann, team.id), measure, "Far behind."))
    tab = team.ann.open_tab("/runs/{team.id}")
    tab.click("Roll back…")
    expect not tab.is_visible(wasnt) and to_come(tab) == ["Unfreeze"]
    confirm(tab)
    expect instruction(tab) == "Unfreeze db-1." and not tab.is_visible("Checks still relied on")
    expect tab.texts(css(".rollback-notice strong"))
      == ["ann started a rollback at step 4, Measure"]
  })
}

test "the holder's answer decides what's covered, and takes the warning's place for everyone"
    with test_tabs {
  play(() => {
    team = switchover_team(switch)
    team.ann.send(Server.record.set_value(seen_run(team.ann, team.id), "Old", "db-0"))
    complete(team.ann, team.id, verify)
    (tab, is_covered) = (team.ann.open_tab("/runs/{team.id}"), each(false, true))
    expect warnings(tab) == [warning("5, Switch", "ann", "9:00")]
    tab.click("Roll back…")
    tab.click(if is_covered { may_have_been } else { wasnt })
    expect to_come(tab).join(" ") == if is_covered { "Reach Restore Unfreeze" } else { "Unfreeze" }
    confirm(tab)

    bos = team.bo.open_tab("/runs/{team.id}")
    said = if is_covered { "may have been" } else { "wasn't" }
    headline = "ann started a rollback at step 5, Switch, and said that it {said} carried out"
    expect bos.texts(css(".rollback-notice :is(strong, .prose)")) == [headline, "Errors are up."]
    expect bos.texts(css(".log li:first-child :is(.headline, .note)"))
      == [headline, "Errors are up."]
    expect warnings(bos).is_empty() and bos.texts(css(".values dt")).has("Timeline") == is_covered
    if not is_covered { return }

    pass(tab)
    expect complete(team.ann, team.id, restore) fails e
      and e.message == "Timeline is still empty. Fill it in first."
    tab.click("Fill in Timeline")
    tab.type("Value", "7")
    tab.click("Save value")
    expect instruction(tab) == "Restore bk-7 to 7." and warnings(tab).is_empty()
    tab.click("Complete step")
    expect instruction(tab) == "Unfreeze db-0."
  })
}

test "a rollback sends the holder back to a check, and says what its step was done with"
    with test_tabs {
  play(() => {
    team = switchover_team(drop)
    wait(40m)
    expect team.shown().steps.all(step => not step.is_still_needed)
    roll_back(team.ann, team.id, :not_carried_out)
    tab = team.ann.open_tab("/runs/{team.id}")
    pass(tab)
    expect complete(team.ann, team.id, restore) fails e
      and e.message == "The check “Verify” is stale. Repeat it first."
    expect tab.texts(css(".sent-back"))
      == ["This check has gone stale. It has to pass again before step 5.2, Restore."]
    pass_check(tab, "Backup ID", "bk-8")
    expect instruction(tab) == "Restore bk-8 to 12." and warnings(tab).is_empty()
    expect tab.texts(css(".changed-value"))
      == ["Switch was done with bk-7 as Backup ID, which is now bk-8."]
    tab.click("Complete step")
    expect instruction(tab) == "Unfreeze db-1." and not tab.is_visible(css(".changed-value"))
  })
}

test "a value is compared with its step's completion, or else with the step's first offer"
    with test_tabs {
  play(() => {
    team = switchover_team(switch)
    (ann, id, is_completed) = (team.ann, team.id, each(true, false))
    ann.send(Server.record.set_value(seen_run(ann, id), "New", "db-3"))
    complete(ann, id, measure)
    if is_completed { complete(ann, id, switch) }
    roll_back(ann, id, if is_completed { :not_carried_out } else { :may_have_been })
    ann.send(Server.record.set_value(seen_run(ann, id), "New", "db-4"))

    (how, was) = if is_completed { ("done", "db-3") } else { ("first offered", "db-2") }
    expect team.bo.open_tab("/runs/{id}").texts(css(".changed-value"))
      == ["Switch was {how} with {was} as New, which is now db-4."]
    ann.send(Server.record.set_value(seen_run(ann, id), "New", was))
    expect team.shown().steps[switch].changes.is_empty()
  })
}

test "a rollback is taken over with a warning, lasts through a restart, and can be abandoned"
    with test_tabs {
  set_time_limit(3m)
  play(() => {
    team = switchover_team(drop)
    wait(10m)
    roll_back(team.ann, team.id, :not_carried_out)
    complete(team.ann, team.id, reach)
    wait(1m)
    (anns, bos) = (team.ann.open_tab("/runs/{team.id}"), team.bo.open_tab("/runs/{team.id}"))
    seen = seen_run(team.ann, team.id)
    team.bo.send(Server.handover.take_over(seen, "Ann's line has dropped."))
    expected = [warning("5.2, Restore", "ann", "9:10")]
    expect becomes_true(3s, () => warnings(anns) == expected and warnings(bos) == expected)
    expect not anns.is_visible("Complete step")
    expect team.ann.send(Server.record.complete(seen, restore, [], "")) fails e
      and e.kind is :forbidden

    kill()
    start([])
    bos.reload()
    expect instruction(bos).starts_with("Restore") and warnings(bos) == expected
    bos.click("Abandon…")
    bos.type("Why you're abandoning it", "The backup is gone.")
    bos.click("Abandon run")
    expect bos.is_visible("This run was abandoned during its rollback, at step 5.2")
  })
}

test "a rollback that would be refused says why, and only the holder is offered one"
    with test_tabs {
  play(() => {
    team = switchover_team(freeze)
    expect not team.bo.open_tab("/runs/{team.id}").is_visible("Roll back…")
    tab = team.ann.open_tab("/runs/{team.id}")
    tab.click("Roll back…")
    tab.click(wasnt)
    expect tab.has_text(css("dialog"), "There's nothing to roll back")
      and tab.is_disabled("Start rollback")

    for index in freeze..finish { complete(team.ann, team.id, index) }
    expect becomes_true(
      3s,
      () => tab.has_text(css("dialog"), "is a point of no return and has been completed"),
    )
    expect not tab.is_visible(wasnt) and tab.is_disabled("Start rollback")
  })
}

test "an answer about one step isn't taken for the next" with test_tabs {
  play(() => {
    team = switchover_team(switch)
    tab = team.ann.open_tab("/runs/{team.id}")
    tab.click("Roll back…")
    tab.click(wasnt)
    complete(team.ann, team.id, switch)
    expect becomes_true(3s, () => tab.has_text(css("dialog"), "Was step 6, Drop, carried out?"))
    expect not tab.is_checked(wasnt) and tab.is_disabled("Start rollback")
  })
}

test "a press that was meant for a main step doesn't complete a rollback step" with test_tabs {
  play(() => {
    team = switchover_team(freeze)
    tab = team.ann.open_tab("/runs/{team.id}")
    roll_back(team.ann, team.id, :may_have_been)
    expect becomes_true(3s, () => instruction(tab) == "Unfreeze db-1.")
    tab.click("Complete step")
    expect team.shown().standing is :mine
  })
}
