// Giving a step's time, on the server.
import server/scenarios { kill, move_clock, start, wait }
import ./log
import ./main { play }
import ./support/clock { march, until }
import ./support/failover {
  backup, close, hosts, lag, point_back, pool_check, promote, reopen, repoint,
}
import ./support/team { Participant, start_run, team_at, team_rolling_back }

with scenarios

// Completes the step with this time, or else returns why it was refused, having saved nothing.
fn give(operator: Participant, index: Int, at: Moment) -> Text? {
  seen = operator.seen()
  operator.complete(index, done_at: at) catch e {
    expect operator.seen().value == seen.value
    return e.message
  }

  none
}

const future: Text = "That time is in the future."
const before_start: Text = "That time is before the run started."
const before_lag: Text = "That time is before step 3, Check replication lag, was done."
const for_a_check: Text = "A check counts from when it's recorded, so it can't be given a time."

test "a time may be in the minute that the run started, and not in one that hasn't begun" {
  play(() => {
    team = team_at(hosts)
    wait(until("09:00:40"))
    ann = start_run(team.ann.client, team.runbook, hosts)
    wait(until("09:00:50"))
    expect give(ann, hosts, march("08:59")) == before_start
    expect give(ann, hosts, march("08:59:59")) == before_start
    expect give(ann, hosts, Moment.from_seconds(-576_460_752_303)) == before_start
    expect give(ann, hosts, march("09:01")) == future
    expect give(ann, hosts, Moment.from_seconds(576_460_752_303)) == future
    expect give(ann, hosts, march(each("09:00", "09:00:59"))) is none
    expect ann.shown().steps[hosts].done_at == march("09:00")
  })
}

test "a check can't be given a time, whether it's new, repeated or in a rollback" {
  play(() => {
    team = team_at(backup)
    expect give(team.ann, backup, march("09:00")) == for_a_check
    team.ann.complete(backup)
    expect give(team.ann, backup, march("09:00")) == for_a_check
    for index in lag..close { team.ann.complete(index) }
    team.ann.roll_back(none)
    expect give(team.ann, pool_check, march("09:00")) == for_a_check
  })
}

test "a repeated check, a correction and a handover don't move the limit" {
  play(() => {
    team = team_at(lag)
    wait(until("09:01:30"))
    team.ann.complete(lag)
    wait(until("09:03"))
    if each(false, true) { team.ann.fail_check(lag) }

    team.ann.complete(lag)
    team.ann.set_value("Ticket", "OPS-1")
    wait(until("09:04"))
    team.ann.hand_over(team.bo_id)
    kill()
    start([])
    wait(until("09:05"))
    expect give(team.bo, promote, march("09:00")) == before_lag
    expect give(team.bo, promote, march("09:01")) is none
    newest = team.ann.client.send(Server.log.of_run(team.ann.run_id))[0]
    expect newest.headline == "bo completed step 4, Promote the replica"
    expect newest.report?.done_at == march("09:01") and newest.at.round_down(1m) == march("09:05")
  })
}

test "a check's time is when it first passed, and not when it first failed" {
  play(() => {
    team = team_at(lag)
    team.ann.fail_check(lag)
    wait(until("09:02"))
    team.ann.complete(lag)
    expect give(team.ann, promote, march("09:01")) == before_lag
  })
}

test "a time doesn't let a step past a stale check, and can't be given a second time" {
  play(() => {
    team = team_at(promote)
    wait(until("09:06"))
    expect give(team.ann, promote, march("09:01"))
      == "The check “Check replication lag” is stale. Repeat it first."
    team.ann.complete(lag)
    expect give(team.ann, promote, march("09:01")) is none
    expect give(team.ann, promote, march("09:02")) == "Step 4 is already done."
  })
}

test "a step's checks aren't judged at the time that's given for it" {
  play(() => {
    team = team_at(promote)
    wait(until("09:07"))
    team.ann.complete(lag)
    wait(until("09:08"))
    expect give(team.ann, promote, march("09:06")) is none
    expect team.shown().steps[promote].done_at == march("09:06")
  })
}

test "a rollback step's time follows the rollback's start, and the rollback step before it" {
  play(() => {
    team = team_rolling_back()
    wait(until("09:15"))
    expect give(team.ann, reopen, march("09:09")) == "That time is before the rollback started."
    expect give(team.ann, reopen, march("09:10")) is none
    team.ann.complete(pool_check)
    wait(until("09:20"))
    team.ann.complete(pool_check)
    expect give(team.ann, point_back, march("09:14"))
      == "That time is before step 5.1, Check that the pool can reach the old primary, was done."
    expect give(team.ann, point_back, march("09:15")) is none
  })
}

test "with the clock set back, every limit still holds, and a step can go without a time" {
  play(() => {
    team = team_at(repoint)
    team.ann.set_value("Ticket", "OPS-1")
    wait(until("09:30"))
    team.ann.complete(repoint)
    move_clock(-20m)
    team.ann.roll_back(:may_have_been)
    expect give(team.ann, reopen, march("09:10"))
      == "That time is before step 5, Repoint the apps, was done."

    move_clock(-5m)
    team.ann.complete(reopen)
    team.ann.complete(pool_check)
    expect give(team.ann, point_back, march("09:05")) == "That time is before the rollback started."
  })
}
