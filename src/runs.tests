import calls { Seen }
import test_tabs { css }
import server/scenarios { TestClient, anonymous, wait }
import ./board
import ./drafts
import ./example
import ./main { play }
import ./record
import ./runbooks
import ./support/accounts { invited }
import ./support/drafting { publish_draft, published_example, retitle, seen_step }
import ./support/failover { close, failover_answers }

with scenarios

// Lea is a lead, Ann and Bo are operators, and `id` is a run of the example.
pub data Team {
  lea: TestClient,
  ann: TestClient,
  ann_id: Text,
  bo: TestClient,
  bo_id: Text,
  runbook_id: Text,
  id: Text,
}

// Ann holds the run, and has just done the steps before `position`.
pub fn team_at(position: Int) -> Team {
  ((lea, _), (ann, ann_id), (bo, bo_id)) = (invited("lea", :lead), invited("ann"), invited("bo"))
  runbook_id = published_example(lea)
  id = start_at(ann, runbook_id, "Orders", position)
  Team { lea, ann, ann_id, bo, bo_id, runbook_id, id }
}

pub fn start_at(operator: TestClient, runbook_id: Str, label: Label, position: Int) -> Text {
  id = operator.send(Server.runs.start(runbook_id, Seen.of(1), label))
  for index in 0..position { do_step(operator, id, index) }
  id
}

pub fn do_step(operator: TestClient, id: Str, index: Int) {
  operator.send(Server.record.complete(seen_run(operator, id), index, failover_answers(index), ""))
}

pub fn seen_run(person: TestClient, id: Str) -> Seen<Bookmark> {
  Seen.of(person.send(Server.runs.show(id)).bookmark)
}

pub fn Team.shown(self) -> ShownRun { @ann.send(Server.runs.show(@id)) }

test "whoever starts a run holds it, colleagues can read it, and a visitor can't" {
  play(() => {
    team = team_at(0)
    expect team.shown().standing is :mine
    expect team.bo.send(Server.runs.show(team.id)).standing == :held_by("ann")
    expect anonymous().send(Server.runs.show(team.id)) fails e and e.kind is :signed_out
  })
}

test "a run keeps its steps when its runbook is republished and retired" {
  play(() => {
    Team { lea, ann, runbook_id, id, .. } = team_at(0)
    lea.send(Server.drafts.delete_step(runbook_id, seen_step(lea, runbook_id, close)))
    retitle(lea, runbook_id, "Shorter")
    publish_draft(lea, runbook_id)
    expect ann.send(Server.runs.start(runbook_id, Seen.of(1), "")) fails e
      and e.message.starts_with("Version 2 has just")
    lea.send(Server.runbooks.set_retired(runbook_id, true))
    expect ann.send(Server.runs.start(runbook_id, Seen.of(2), "")) fails e
      and e.message == "This runbook has been retired."

    do_step(ann, id, 0)
    shown = ann.send(Server.runs.show(id))
    expect shown.title == "Database failover" and shown.position == 1
    expect shown.steps.map(it => copy it.step) == example.failover().compiled().steps
  })
}

test "a version that's published under an operator's eyes isn't started unread" with test_tabs {
  play(() => {
    Team { lea, bo, runbook_id, .. } = team_at(0)
    tab = bo.open_tab("/runbooks/{runbook_id}")
    retitle(lea, runbook_id, "Planned failover")
    publish_draft(lea, runbook_id)
    wait(2s)
    tab.click("Start a run")
    expect tab.address() == "/runbooks/{runbook_id}"
      and tab.has_text(css("body"), "has changed since")

    wait(1s)
    tab.click("Start a run")
    expect tab.has_text(css("hgroup"), "version 2, started")
  })
}

test "a run is started once, whatever the network does" with test_tabs {
  play(() => {
    Team { bo, runbook_id, .. } = team_at(0)
    tab = bo.open_tab("/runbooks/{runbook_id}")
    tab.set_network(each(:lost_request(1), :lost_reply(1), :repeat(5s)))
    tab.click("Start a run")
    wait(20s)
    expect tab.is_visible("Step 1 of 6") and bo.send(Server.board.under_way()).size == 2
  })
}
