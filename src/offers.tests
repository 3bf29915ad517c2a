// The warning that a step may already have been carried out.
import test_tabs { BrowserTab, css }
import server/scenarios { becomes_true, kill, start, wait }
import ./handover
import ./main { play }
import ./record { instruction, pass_check }
import ./run { close, promote }
import ./runs { seen_run, team_at }

with scenarios

fn warnings(tab: BrowserTab) -> List<Text> {
  tab.texts(css(".offered-before")).map(text => text.replace("\u{202f}", " "))
}

fn warning(step: Str, to: Str, at: Str) -> Text {
  "Step {step}, may already have been carried out. "
    + "It was first offered to {to} on Mar 1, 2027, {at} AM. Find out before you carry it out."
}

const promotion: Str = "4, Promote the replica"

test "a step that outlasts its check comes back with a warning, until it's completed"
    with test_tabs {
  set_time_limit(3m)
  play(() => {
    team = team_at(promote)
    tab = team.ann.open_tab("/runs/{team.id}")
    expect instruction(tab).starts_with("Fence") and warnings(tab).is_empty()

    wait(6m)
    expected = [warning(promotion, "ann", "9:00")]
    expect instruction(tab).starts_with("It passes if db-2") and warnings(tab) == expected
    pass_check(tab, "Lag", "1s")
    expect instruction(tab).starts_with("Fence") and warnings(tab) == expected

    kill()
    start([])
    tab.reload()
    expect warnings(tab) == expected
    tab.type("Timeline", "7")
    tab.click("Complete step")
    expect tab.is_visible("Step 5 of 6") and warnings(tab).is_empty()
  })
}

test "after a takeover both screens warn, and the step can be completed at once" with test_tabs {
  play(() => {
    team = team_at(promote)
    (anns, bos) = (team.ann.open_tab("/runs/{team.id}"), team.bo.open_tab("/runs/{team.id}"))
    wait(1m)
    expect warnings(bos).is_empty()
    bos.click("Take over…")
    bos.type("Why you're taking over", "Ann's line has dropped.")
    bos.click("Take over")

    expected = [warning(promotion, "ann", "9:00")]
    expect warnings(bos) == expected and becomes_true(3s, () => warnings(anns) == expected)
    bos.type("Timeline", "7")
    bos.click("Complete step")
    expect bos.is_visible("Step 5 of 6") and warnings(bos).is_empty()
  })
}

test "a step isn't offered until its blanks are filled" with test_tabs {
  set_time_limit(3m)
  play(() => {
    team = team_at(close)
    team.bo.send(Server.handover.take_over(seen_run(team.bo, team.id), "I have the ticket."))
    wait(3m)
    bos = team.bo.open_tab("/runs/{team.id}")
    expect warnings(bos).is_empty()
    bos.click("Fill in Ticket")
    bos.type("Value", "OPS-4")
    bos.click("Save value")
    expect bos.is_visible("Complete step") and warnings(bos).is_empty()

    team.bo.send(Server.handover.hand_over(seen_run(team.bo, team.id), team.ann_id, ""))
    expect warnings(team.ann.open_tab("/runs/{team.id}"))
      == [warning("6, Close the ticket", "bo", "9:03")]
  })
}
