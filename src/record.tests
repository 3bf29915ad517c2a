import tasks
import server/scenarios { kill, start, wait }
import ./main { play }
import ./run { answers, backup, hosts, lag, promote }
import ./runs { do_step, seen_run, team_at }

with scenarios

test "a check goes stale across a restart, and repeating it lets the run go on" {
  play(() => {
    team = team_at(promote)
    kill()
    wait(5m)
    start([])
    expect do_step(team.ann, team.id, promote) fails e
      and e.message == "The check “Check replication lag” is stale. Repeat it first."
    do_step(team.ann, team.id, lag)
    do_step(team.ann, team.id, promote)
    expect team.shown().position == 4
  })
}

test "nobody but the holder records anything, not even a lead" {
  play(() => {
    team = team_at(backup)
    seen = seen_run(team.ann, team.id)
    refusal = "ann holds this run, so nothing was recorded."
    for other in [team.bo, team.lea] {
      expect other.send(Server.record.complete(seen, backup, ["bk"], "")) fails e
        and e.message == refusal
      expect other.send(Server.record.fail_check(seen, backup, "Bad")) fails e
        and e.message == refusal
      expect other.send(Server.record.set_value(seen, "Ticket", "1")) fails e
        and e.message == refusal
      expect other.send(Server.record.abandon(seen, "Bored")) fails e and e.message == refusal
    }
  })
}

test "a step isn't completed from a screen that showed an older value" {
  play(() => {
    team = team_at(backup)
    seen = seen_run(team.ann, team.id)
    team.ann.send(Server.record.set_value(seen, "Primary", "db-9"))
    expect team.ann.send(Server.record.complete(seen, backup, ["bk"], "")) fails e
      and e.code == "changed_elsewhere"
  })
}

test "a refused step saves none of its values" {
  play(() => {
    team = team_at(hosts)
    expect team.ann.send(
      Server.record.complete(seen_run(team.ann, team.id), hosts, ["db-1", "", ""], "")
    ) fails _
    expect team.shown().values.is_empty() and team.shown().steps[hosts].stamp is none
  })
}

test "of three devices that complete a step at once, one does" {
  play(() => {
    team = team_at(backup)
    call = Server.record.complete(seen_run(team.ann, team.id), backup, answers[backup], "")
    replies = tasks.map_index(3, _ => team.ann.post_call(call))
    expect replies.count(reply => reply.status() == 200) == 1 and team.shown().position == lag
  })
}

test "a failed check and an abandoned run need a reason, and the run then takes nothing more" {
  play(() => {
    team = team_at(backup)
    seen = seen_run(team.ann, team.id)
    expect team.ann.send(Server.record.fail_check(seen, backup, " ")) fails e
      and e.message == "Say what went wrong."
    expect team.ann.send(Server.record.abandon(seen, "")) fails e
      and e.message.starts_with("Say why")
    team.ann.send(Server.record.abandon(seen, "The primary came back."))
    expect do_step(team.ann, team.id, backup) fails e
      and e.message == "This run has ended, so nothing was recorded."
  })
}
