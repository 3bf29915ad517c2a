// What a run with rollback steps takes, and what the saved rules refuse, with no server.
import ../share/recording { Typed }
import ./procedure { backup, close, drop, reach, steps_of, switchover }
import ./run { Run, minute, run_at }
import ./state { broken_in, force_step }

// What's typed at each of the steps of `switchover`.
pub const answers: List<List<Typed>> = [
  ["db-1", "db-2"],
  ["bk-7"],
  [],
  [],
  ["12"],
  [],
  [],
  [],
  [],
  [],
]

// Ann holds this run of `switchover`, and did all of its first steps at minute 0.
fn switchover_at(position: Int) -> Run {
  var run = Run { ..run_at(0), steps: steps_of(switchover()) }
  for index in 0..position { run.complete(index, answers[index], "ann", minute(0)) }
  run.note_offer("ann", minute(0))
  run
}

test "until a rollback starts, its steps hold nothing up, and make no check one to repeat" {
  var run = switchover_at(drop)
  expect not run.still_needs(backup)
  expect run.complete(backup, ["bk-8"], "ann", minute(40)) fails e
    and e.message == "Step 2 is already done."
  expect run.complete(reach, [], "ann", minute(40)) fails e
    and e.message == "That step is only for a rollback."
  for index in [drop, close] { run.complete(index, [], "ann", minute(40)) }
  expect run.status == :finished(minute(40))
}

test "a run doesn't go on from its last main step to its rollback steps" {
  now = minute(1)
  expect broken_in(switchover_at(close), "ann", now, it => force_step(edit it, now)) is none
  expect broken_in(switchover_at(close), "ann", now, it => {
    force_step(edit it, now)
    it.status = :held("ann")
  }) == "a run keeps its steps, and takes them in order"
}
