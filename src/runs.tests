import calls { Seen }
import test_tabs { css }
import server/scenarios { anonymous, wait }
import ./board
import ./drafts
import ./example
import ./main { play }
import ./runbooks
import ./support/drafting { publish_draft, retitle, seen_step }
import ./support/failover { close }
import ./support/team { team_at }

with scenarios

test "whoever starts a run holds it, colleagues can read it, and a visitor can't" {
  play(() => {
    team = team_at(0)
    expect team.shown().standing is :mine
    expect team.bo.shown().standing == :held_by("ann")
    expect anonymous().send(Server.runs.show(team.ann.run_id)) fails e and e.kind is :signed_out
  })
}

test "a run keeps its steps when its runbook is republished and retired" {
  play(() => {
    team = team_at(0)
    (lea, ann, runbook_id) = (team.lea.client, team.ann.client, team.runbook.id)
    lea.send(Server.drafts.delete_step(runbook_id, seen_step(lea, runbook_id, close)))
    retitle(lea, runbook_id, "Shorter")
    publish_draft(lea, runbook_id)
    expect ann.send(Server.runs.start(runbook_id, Seen.of(1), "")) fails e
      and e.message.starts_with("Version 2 has just")
    lea.send(Server.runbooks.set_retired(runbook_id, true))
    expect ann.send(Server.runs.start(runbook_id, Seen.of(2), "")) fails e
      and e.message == "This runbook has been retired."

    team.ann.complete(0)
    shown = team.shown()
    expect shown.title == "Database failover" and shown.position == 1
    expect shown.steps.map(it => copy it.step) == example.failover().compiled().steps
  })
}

test "a version that's published under an operator's eyes isn't started unread" with test_tabs {
  play(() => {
    team = team_at(0)
    (lea, bo, runbook_id) = (team.lea.client, team.bo.client, team.runbook.id)
    tab = bo.open_tab("/runbooks/{runbook_id}")
    retitle(lea, runbook_id, "Planned failover")
    publish_draft(lea, runbook_id)
    wait(2s)
    tab.click("Start a run")
    expect tab.address() == "/runbooks/{runbook_id}"
      and tab.has_text(css("body"), "has changed since")

    wait(1s)
    tab.click("Start a run")
    expect tab.has_text(css("hgroup"), "version 2, started")
  })
}

test "a run is started once, whatever the network does" with test_tabs {
  play(() => {
    team = team_at(0)
    (bo, runbook_id) = (team.bo.client, team.runbook.id)
    tab = bo.open_tab("/runbooks/{runbook_id}")
    tab.set_network(each(:lost_request(1), :lost_reply(1), :repeat(5s)))
    tab.click("Start a run")
    wait(20s)
    expect tab.is_visible("Step 1 of 6") and bo.send(Server.board.under_way()).size == 2
  })
}
