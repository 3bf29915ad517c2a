import test_tabs { css }
import server/scenarios { becomes_true, wait }
import ./main { play }
import ./support/failover { backup, close, promote, repoint }
import ./support/switchover { drop, measure, reach, unfreeze }
import ./support/team { start_run, team_at }

with scenarios

test "the board groups runs by holder, and counts only the stale checks that matter"
    with test_tabs {
  play(() => {
    team = team_at(promote)
    (ann, bo) = (team.ann, team.bo)
    _ = start_run(bo.client, team.runbook, repoint, "Billing")
    start_run(ann.client, team.runbook, backup, "Search").hand_over(none)
    wait(6m)

    tab = bo.client.open_tab("/")
    expect tab.texts(css("h2, .label"))
      == ["Yours", "Billing", "Waiting for someone", "Search", "With colleagues", "Orders"]
    expect tab.texts(css(".place")) == [
      "Step 5 of 6: Repoint the apps",
      "Step 2 of 6: Confirm the backup",
      "Step 4 of 6: Promote the replica",
    ]
    expect tab.texts(css(".holder, .badge")) == ["ann", "1 check to repeat"]
    expect tab.count(css(".track .done")) == 8 and tab.count(css(".track .stale:nth-child(3)")) == 1

    team.ann.hand_over(team.bo_id)
    expect becomes_true(
      3s,
      () => tab.texts(css("h2, .label"))[..3] == ["Yours", "Orders", "Billing"],
    )
  })
}

test "runs that have ended leave the board, and can be found in the history" with test_tabs {
  play(() => {
    team = team_at(close)
    ann = team.ann
    wait(10m)
    billing = start_run(ann.client, team.runbook, backup, "Billing")
    wait(2m)
    billing.abandon()
    wait(3m)
    ann.set_value("Ticket", "OPS-1")
    ann.complete(close)

    tab = ann.client.open_tab("/")
    expect tab.has_text(css(".empty"), "Nothing is running.")
    tab.click("History")
    expect tab.texts(css("td small, td .badge"))
      == ["Orders", "Finished", "Billing", "Abandoned at step 2"]
    expect tab.texts(css("td:last-child")) == ["15m", "2m"]
    tab.type(css("input[type=search]"), "failover bill")
    expect becomes_true(3s, () => tab.texts(css("td small")) == ["Billing"])

    second = ann.client.send(Server.board.history(Query { page: 2, page_size: 1 }))
    expect second.total == 2 and second.rows.map(row => copy row.label) == ["Billing"]
  })
}

test "the board shows a rollback, and counts only the checks that it needs" with test_tabs {
  play(() => {
    team = team_at(measure, :switchover)
    ann = team.ann
    ann.fail_check(measure)
    ann.roll_back(none)
    later = start_run(ann.client, team.runbook, drop)
    wait(40m)

    tab = team.bo.client.open_tab("/")
    expect tab.texts(css(".place"))
      == ["Rolling back Step 3.1 (1 of 1): Unfreeze", "Step 6 of 7: Drop"]
    expect tab.texts(css(".badge")) == ["Rolling back"]

    later.roll_back(:not_carried_out)
    later.complete(reach)
    tab.reload()
    expect tab.texts(css(".place"))[1] == "Rolling back Step 5.2 (2 of 3): Restore"
    expect tab.texts(css(".badge")) == ["Rolling back", "Rolling back", "1 check to repeat"]
    expect tab.count(css(".track span")) == 4 and tab.count(css(".track .done")) == 1
  })
}

test "the history tells a run that was rolled back from one that was abandoned on the way"
    with test_tabs {
  play(() => {
    team = team_at(measure, :switchover)
    ann = team.ann
    ann.roll_back(none)
    ann.complete(unfreeze)
    wait(1m)
    later = start_run(ann.client, team.runbook, measure)
    later.roll_back(none)
    later.abandon()

    tab = ann.client.open_tab("/")
    expect tab.has_text(css(".empty"), "Nothing is running.")
    tab.click("History")
    expect tab.texts(css("td .badge")) == ["Abandoned during rollback", "Rolled back"]
  })
}

test "the header's link leads from a run back to the board" with test_tabs {
  play(() => {
    team = team_at(backup)
    tab = team.ann.open_run()
    tab.click("Runs")
    expect tab.address() == "/"
  })
}

test "each of the header's links leads to a screen of its own, and is marked there" with test_tabs {
  play(() => {
    tab = team_at(backup).lea.client.open_tab("/account")
    headings = tab.texts(css("header nav a")).map(link => {
      tab.click(css("header nav a", text: link))
      expect tab.texts(css("header nav [aria-current]")) == [link]
      tab.texts(css("h1")).join(" AND ")
    })

    expect headings == ["Runs under way", "Runbooks", "History", "People"]
  })
}
