// Giving a step's time, on the server.
import server/scenarios { TestClient, kill, move_clock, start }
import ./handover { hand_to_bo }
import ./log
import ./main { play }
import ./record
import ./rollback { roll_back }
import ./runs { Team, do_step, seen_run, start_at, team_at }
import ./support/clock { march, wait_until }
import ./support/failover {
  backup, close, failover_answers, hosts, lag, point_back, pool_check, promote, reopen, repoint,
}

with scenarios

// Completes the step with this time, or else returns why it was refused, having saved nothing.
pub fn give(operator: TestClient, id: Str, index: Int, at: Moment) -> Text? {
  seen = seen_run(operator, id)
  operator.send(Server.record.complete(seen, index, failover_answers(index), "", at)) catch e {
    expect seen_run(operator, id).value == seen.value
    return e.message
  }

  none
}

fn pass_reach(team: Team) {
  team.ann.send(Server.record.complete(seen_run(team.ann, team.id), pool_check, [], ""))
}

// Ann has done steps 1 to 5 at 9:00, and rolls back at 9:10.
pub fn team_rolling_back() -> Team {
  team = team_at(close)
  team.ann.send(Server.record.set_value(seen_run(team.ann, team.id), "Ticket", "OPS-1"))
  wait_until("09:10:30")
  roll_back(team.ann, team.id, :may_have_been)
  team
}

const future: Text = "That time is in the future."
const before_start: Text = "That time is before the run started."
const before_lag: Text = "That time is before step 3, Check replication lag, was done."
const for_a_check: Text = "A check counts from when it's recorded, so it can't be given a time."

test "a time may be in the minute that the run started, and not in one that hasn't begun" {
  play(() => {
    Team { ann, runbook_id, .. } = team_at(hosts)
    wait_until("09:00:40")
    id = start_at(ann, runbook_id, "", hosts)
    wait_until("09:00:50")
    expect give(ann, id, hosts, march("08:59")) == before_start
    expect give(ann, id, hosts, march("08:59:59")) == before_start
    expect give(ann, id, hosts, Moment.from_seconds(-576_460_752_303)) == before_start
    expect give(ann, id, hosts, march("09:01")) == future
    expect give(ann, id, hosts, Moment.from_seconds(576_460_752_303)) == future
    expect give(ann, id, hosts, march(each("09:00", "09:00:59"))) is none
    expect ann.send(Server.runs.show(id)).steps[hosts].done_at == march("09:00")
  })
}

test "a check can't be given a time, whether it's new, repeated or in a rollback" {
  play(() => {
    team = team_at(backup)
    expect give(team.ann, team.id, backup, march("09:00")) == for_a_check
    do_step(team.ann, team.id, backup)
    expect give(team.ann, team.id, backup, march("09:00")) == for_a_check
    for index in lag..close { do_step(team.ann, team.id, index) }
    roll_back(team.ann, team.id, none)
    expect give(team.ann, team.id, pool_check, march("09:00")) == for_a_check
  })
}

test "a repeated check, a correction and a handover don't move the limit" {
  play(() => {
    team = team_at(lag)
    wait_until("09:01:30")
    do_step(team.ann, team.id, lag)
    wait_until("09:03")
    if each(false, true) {
      team.ann.send(Server.record.fail_check(seen_run(team.ann, team.id), lag, "It's behind."))
    }

    do_step(team.ann, team.id, lag)
    team.ann.send(Server.record.set_value(seen_run(team.ann, team.id), "Ticket", "OPS-1"))
    wait_until("09:04")
    hand_to_bo(team)
    kill()
    start([])
    wait_until("09:05")
    expect give(team.bo, team.id, promote, march("09:00")) == before_lag
    expect give(team.bo, team.id, promote, march("09:01")) is none
    newest = team.ann.send(Server.log.of_run(team.id))[0]
    expect newest.headline == "bo completed step 4, Promote the replica"
    expect newest.report?.done_at == march("09:01") and newest.at.round_down(1m) == march("09:05")
  })
}

test "a check's time is when it first passed, and not when it first failed" {
  play(() => {
    team = team_at(lag)
    team.ann.send(Server.record.fail_check(seen_run(team.ann, team.id), lag, "It's behind."))
    wait_until("09:02")
    do_step(team.ann, team.id, lag)
    expect give(team.ann, team.id, promote, march("09:01")) == before_lag
  })
}

test "a time doesn't let a step past a stale check, and can't be given a second time" {
  play(() => {
    team = team_at(promote)
    wait_until("09:06")
    expect give(team.ann, team.id, promote, march("09:01"))
      == "The check “Check replication lag” is stale. Repeat it first."
    do_step(team.ann, team.id, lag)
    expect give(team.ann, team.id, promote, march("09:01")) is none
    expect give(team.ann, team.id, promote, march("09:02")) == "Step 4 is already done."
  })
}

test "a rollback step's time follows the rollback's start, and the rollback step before it" {
  play(() => {
    team = team_rolling_back()
    wait_until("09:15")
    expect give(team.ann, team.id, reopen, march("09:09"))
      == "That time is before the rollback started."
    expect give(team.ann, team.id, reopen, march("09:10")) is none
    pass_reach(team)
    wait_until("09:20")
    pass_reach(team)
    expect give(team.ann, team.id, point_back, march("09:14"))
      == "That time is before step 5.1, Check that the pool can reach the old primary, was done."
    expect give(team.ann, team.id, point_back, march("09:15")) is none
  })
}

test "with the clock set back, every limit still holds, and a step can go without a time" {
  play(() => {
    team = team_at(repoint)
    team.ann.send(Server.record.set_value(seen_run(team.ann, team.id), "Ticket", "OPS-1"))
    wait_until("09:30")
    do_step(team.ann, team.id, repoint)
    move_clock(-20m)
    roll_back(team.ann, team.id, :may_have_been)
    expect give(team.ann, team.id, reopen, march("09:10"))
      == "That time is before step 5, Repoint the apps, was done."

    move_clock(-5m)
    team.ann.send(Server.record.complete(seen_run(team.ann, team.id), reopen, [], ""))
    pass_reach(team)
    expect give(team.ann, team.id, point_back, march("09:05"))
      == "That time is before the rollback started."
  })
}
