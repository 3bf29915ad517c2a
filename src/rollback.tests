// Rolling back a run of `switchover`, on the server.
import calls { Seen }
import tasks
import server/scenarios { TestClient }
import ./log
import ./main { play }
import ./record
import ./runs { Team, seen_run }
import ./support/accounts { invited }
import ./support/drafting { publish_draft, write_draft }
import ./support/switchover {
  drop, finish, freeze, measure, reach, restore, switch, switchover, switchover_answers, unfreeze,
}

with scenarios

// Ann holds the run, and has just done the steps before `position`.
pub fn switchover_team(position: Int) -> Team {
  ((lea, _), (ann, ann_id), (bo, bo_id)) = (invited("lea", :lead), invited("ann"), invited("bo"))
  (runbook_id, id) = start_switchover(lea, ann, position)
  Team { lea, ann, ann_id, bo, bo_id, runbook_id, id }
}

// Returns the ids of the runbook and the run.
pub fn start_switchover(lead: TestClient, operator: TestClient, position: Int) -> (Text, Text) {
  runbook_id = write_draft(lead, switchover())
  publish_draft(lead, runbook_id)
  id = operator.send(Server.runs.start(runbook_id, Seen.of(1), ""))
  for index in 0..position { complete(operator, id, index) }
  (runbook_id, id)
}

pub fn complete(operator: TestClient, id: Str, index: Int) {
  operator.send(
    Server.record.complete(seen_run(operator, id), index, switchover_answers(index), "")
  )
}

pub fn roll_back(
  operator: TestClient,
  id: Str,
  answer: Answer?,
  reason: Str = "It's going wrong.",
) {
  operator.send(Server.record.roll_back(seen_run(operator, id), answer, reason))
}

test "a rollback needs a reason and an answer, takes its steps in order, and ends the run" {
  play(() => {
    team = switchover_team(drop)
    (ann, id) = (team.ann, team.id)
    expect roll_back(ann, id, :not_carried_out, reason: each("", "\u{200b}")) fails e
      and e.message == "Say why you're rolling it back."
    expect roll_back(ann, id, none) fails e
      and e.message
        == "Step 6, Drop, has been offered, so say whether it may have been carried out."
    expect roll_back(ann, id, :may_have_been) fails e
      and e.message
        == "Step 6, Drop, is a point of no return and may have been carried out, so this run can't be rolled back."
    roll_back(ann, id, :not_carried_out)

    expect complete(ann, id, drop) fails e
      and e.message == "This run is being rolled back, and step 6 is no part of that."
    expect complete(ann, id, unfreeze) fails e and e.message == "Step 5.1 has to be done first."
    expect complete(ann, id, measure) fails e and e.message == "Step 4 is already done."
    expect roll_back(ann, id, none) fails e
      and e.message == "This run is already being rolled back."
    for index in [reach, restore, unfreeze] {
      expect team.shown().standing is :mine
      complete(ann, id, index)
    }

    expect team.shown().standing is :rolled_back(_)
    expect ann.send(Server.record.set_value(seen_run(ann, id), "Old", "db-0")) fails e
      and e.message == "This run has ended, so nothing was recorded."
    lines = team.bo.send(Server.log.of_run(id))
    expect lines.size == 10 and lines[3].note == "It's going wrong."
    expect lines[..5].map(line => copy line.headline) == [
      "ann completed rollback step 3.1, Unfreeze",
      "ann completed rollback step 5.2, Restore",
      "ann completed rollback step 5.1, Reach",
      "ann started a rollback at step 6, Drop, and said that it wasn't carried out",
      "ann completed step 5, Switch",
    ]
  })
}

test "a rollback that's refused leaves the run to go on" {
  play(() => {
    team = switchover_team(freeze)
    (ann, id) = (team.ann, team.id)
    expect roll_back(ann, id, :not_carried_out) fails e
      and e.message
        == "There's nothing to roll back, since no step that it would cover has rollback steps."
    complete(ann, id, freeze)
    expect roll_back(ann, id, each(Answer.all)) fails e
      and e.message.contains("hasn't been offered")
    for index in [measure, switch] { complete(ann, id, index) }
    expect roll_back(team.bo, id, :not_carried_out) fails e
      and e.message == "ann holds this run, so nothing was recorded."

    complete(ann, id, drop)
    for answer in [none, some(Answer.not_carried_out), some(Answer.may_have_been)] {
      expect roll_back(ann, id, answer) fails e
        and e.message
          == "Step 6, Drop, is a point of no return and has been completed, so this run can't be rolled back."
    }

    complete(ann, id, finish)
    expect team.shown().standing is :finished(_) and team.shown().offer is none
  })
}

test "if one device completes a point of no return as others roll back, just one of them does" {
  play(() => {
    team = switchover_team(drop)
    seen = seen_run(team.ann, team.id)
    dropper = each(0..3)
    replies = tasks.map_index(3, device => if device == dropper {
      team.ann.post_call(Server.record.complete(seen, drop, [], ""))
    } else {
      team.ann.post_call(Server.record.roll_back(seen, :not_carried_out, "No."))
    })

    expect replies.count(reply => reply.status() == 200) == 1
    expect team.shown().position == if replies[dropper].status() == 200 { finish } else { reach }
  })
}
