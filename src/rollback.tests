// Rolling back a run of `switchover`, on the server.
import tasks
import server/scenarios
import ./log
import ./main { play }
import ./record
import ./support/switchover { drop, finish, freeze, measure, reach, restore, switch, unfreeze }
import ./support/team { team_at }

with scenarios

test "a rollback needs a reason and an answer, takes its steps in order, and ends the run" {
  play(() => {
    team = team_at(drop, :switchover)
    ann = team.ann
    expect ann.roll_back(:not_carried_out, reason: each("", "\u{200b}")) fails e
      and e.message == "Say why you're rolling it back."
    expect ann.roll_back(none) fails e
      and e.message
        == "Step 6, Drop, has been offered, so say whether it may have been carried out."
    expect ann.roll_back(:may_have_been) fails e
      and e.message
        == "Step 6, Drop, is a point of no return and may have been carried out, so this run can't be rolled back."
    ann.roll_back(:not_carried_out)

    expect ann.complete(drop) fails e
      and e.message == "This run is being rolled back, and step 6 is no part of that."
    expect ann.complete(unfreeze) fails e and e.message == "Step 5.1 has to be done first."
    expect ann.complete(measure) fails e and e.message == "Step 4 is already done."
    expect ann.roll_back(none) fails e and e.message == "This run is already being rolled back."
    for index in [reach, restore, unfreeze] {
      expect team.shown().standing is :mine
      ann.complete(index)
    }

    expect team.shown().standing is :rolled_back(_)
    expect ann.set_value("Old", "db-0") fails e
      and e.message == "This run has ended, so nothing was recorded."
    lines = team.bo.client.send(Server.log.of_run(team.ann.run_id))
    expect lines.size == 10 and lines[3].note == "It's going wrong."
    expect lines[..5].map(line => copy line.headline) == [
      "ann completed rollback step 3.1, Unfreeze",
      "ann completed rollback step 5.2, Restore",
      "ann completed rollback step 5.1, Reach",
      "ann started a rollback at step 6, Drop, and said that it wasn't carried out",
      "ann completed step 5, Switch",
    ]
  })
}

test "a rollback that's refused leaves the run to go on" {
  play(() => {
    team = team_at(freeze, :switchover)
    ann = team.ann
    expect ann.roll_back(:not_carried_out) fails e
      and e.message
        == "There's nothing to roll back, since no step that it would cover has rollback steps."
    ann.complete(freeze)
    expect ann.roll_back(each(Answer.all)) fails e and e.message.contains("hasn't been offered")
    for index in [measure, switch] { ann.complete(index) }
    expect team.bo.roll_back(:not_carried_out) fails e
      and e.message == "ann holds this run, so nothing was recorded."

    ann.complete(drop)
    for answer in [none, some(Answer.not_carried_out), some(Answer.may_have_been)] {
      expect ann.roll_back(answer) fails e
        and e.message
          == "Step 6, Drop, is a point of no return and has been completed, so this run can't be rolled back."
    }

    ann.complete(finish)
    expect team.shown().standing is :finished(_) and team.shown().offer is none
  })
}

test "if one device completes a point of no return as others roll back, just one of them does" {
  play(() => {
    team = team_at(drop, :switchover)
    seen = team.ann.seen()
    dropper = each(0..3)
    replies = tasks.map_index(3, device => if device == dropper {
      team.ann.client.post_call(Server.record.complete(seen, drop, [], ""))
    } else {
      team.ann.client.post_call(Server.record.roll_back(seen, :not_carried_out, "No."))
    })

    expect replies.count(reply => reply.status() == 200) == 1
    expect team.shown().position == if replies[dropper].status() == 200 { finish } else { reach }
  })
}
