// What a run with rollback steps takes, and what the saved rules refuse, with no server.
import ./rollback
import ./run { Answer, Rollback, Run, Status }
import ./state { broken_in, force_step, stamp }
import ./support/clock { minute }
import ./support/failover { run_at }
import ./support/switchover {
  drop, finish, freeze, measure, reach, restore, rolling_back, switch, switchover_at, unfreeze,
  verify,
}

test "until a rollback starts, its steps hold nothing up, and make no check one to repeat" {
  var run = switchover_at(drop)
  expect not run.still_needs(verify)
  expect run.complete(verify, ["bk-8"], "ann", minute(40)) fails e
    and e.message == "Step 2 is already done."
  expect run.complete(reach, [], "ann", minute(40)) fails e
    and e.message == "That step is only for a rollback."
  for index in [drop, finish] { run.complete(index, [], "ann", minute(40)) }
  expect run.status == :finished(minute(40))
}

test "a run doesn't go on from its last main step to its rollback steps" {
  now = minute(1)
  expect broken_in(switchover_at(finish), "ann", now, it => force_step(edit it, now)) is none
  expect broken_in(switchover_at(finish), "ann", now, it => {
    force_step(edit it, now)
    it.status = :held("ann")
  }) == "a run keeps its steps, and takes them in order"
}

test "stale or failed checks and empty blanks don't prevent a rollback" {
  var run = switchover_at(switch)
  run.fail_check(verify, "ann", minute(1))
  rollback.start(edit run, :may_have_been)
  expect run.position == reach and run.course() == [reach, restore, unfreeze]
}

test "in a rollback, only the values of steps that it covers or has done can be set" {
  answer = each(Answer.all)
  var run = rolling_back(switch, answer)
  run.set_value("Old", "db-0")
  run.set_value("Timeline", "7") catch e { expect e.message.starts_with("No step") }
  expect run.values.has("Timeline") == (answer is :may_have_been)
}

test "the example can be rolled back from its promotion on, with nothing to look up or repeat" {
  (position, answer) = (each(3..6), each(Answer.all))
  var run = run_at(position)
  if position == 5 { run.set_value("Ticket", "OPS-1") }
  run.note_offer("ann", minute(0))
  plan = rollback.plans(run).first_where(it => it.answer == answer) else never
  expect plan.left_as_they_are == [0]  // Naming the hosts changes nothing.
  if position == 3 and answer is :not_carried_out { return }

  rollback.start(edit run, answer)
  for index in plan.steps { run.complete(index, [], "ann", minute(600)) }
  expect run.status == :rolled_back(minute(600))
}

// ## Breaking the saved rules on purpose

// Starts a rollback without asking whether it may.
fn force_rollback(edit run: Run, answer: Answer?, position: Size) {
  run.rollback = Rollback { stopped_at: run.position, answer, shown: run.offer?.shown else [] }
  run.position = position
  run.offer = none
}

const fair_start: Text = "a rollback starts only where it may, and never changes"

test "a rollback starts at its first step, with the answer that's needed, and short of a point of no return" {
  (from, answer, to, is_fair) = each<(Int, Answer?, Int, Bool)>(
    (drop, :not_carried_out, reach, true),
    (switch, :not_carried_out, unfreeze, true),
    (measure, none, unfreeze, true),
    (drop, :may_have_been, reach, false),          // It covers a point of no return.
    (finish, :not_carried_out, reach, false),      // So does this.
    (drop, none, reach, false),                    // The step has been offered.
    (measure, :not_carried_out, unfreeze, false),  // This one hasn't.
    (freeze, :not_carried_out, unfreeze, false),   // It has no steps.
    (drop, :not_carried_out, restore, false),      // It skips one.
    (switch, :not_carried_out, reach, false),      // That step isn't covered.
  )

  expect broken_in(switchover_at(from), "ann", minute(1), it => force_rollback(edit it, answer, to))
    == if is_fair { none } else { some(fair_start) }
}

test "a rollback isn't started by someone else, or as if the run had stopped elsewhere" {
  expect broken_in(switchover_at(measure), "bo", minute(1), it => {
    force_rollback(edit it, none, unfreeze)
    it.status = :held("bo")
  }) == "only its holder records anything in a run"

  expect broken_in(switchover_at(drop), "ann", minute(1), it => {
    it.position = measure
    force_rollback(edit it, :not_carried_out, unfreeze)
  }) == fair_start
}

test "a rollback keeps the values that its unfinished step was first offered with" {
  expect broken_in(switchover_at(switch), "ann", minute(1), it => {
    it.offer = none
    force_rollback(edit it, :may_have_been, reach)
  }) == fair_start
}

test "a rollback isn't called off, or given another answer" {
  started = rolling_back(switch, :may_have_been).rollback else never
  changed: Rollback? = each(none, some(Rollback { ..started, answer: :not_carried_out }))
  expect broken_in(rolling_back(switch, :may_have_been), "ann", minute(1), it => {
    it.rollback = changed
  }) == fair_start
}

test "a run is called rolled back just when its last rollback step is completed" {
  (rule, now) = (Text("a run keeps its steps, and takes them in order"), minute(1))
  (first, last) = (rolling_back(drop, :not_carried_out), rolling_back(measure, none))
  expect broken_in(each(first, last), "ann", now, it => force_step(edit it, now)) is none
  expect broken_in(first, "ann", now, it => { it.position = unfreeze }) == rule
  expect broken_in(last, "ann", now, it => { it.status = :rolled_back(now) }) == rule
  for (saved, status) in [
    (first, Status.rolled_back(now)),
    (last, Status.finished(now)),
    (last, Status.held("ann")),
    (switchover_at(finish), Status.rolled_back(now)),
  ] {
    expect broken_in(saved, "ann", now, it => {
      force_step(edit it, now)
      it.status = status
    }) == rule
  }
}

test "once a rollback has started, a main step is only recorded by repeating a check that it needs" {
  (saved, now) = (rolling_back(drop, :not_carried_out), minute(1))
  expect broken_in(saved, "ann", now, it => stamp(edit it, verify, now)) is none
  expect broken_in(
    saved,
    "ann",
    now,
    it => stamp(edit it, each(measure, switch, drop, finish), now),
  ) == "no step is undone, or recorded out of turn"
  expect broken_in(rolling_back(switch, :not_carried_out), "ann", now, it => {
    it.values["Timeline"] = "7"
  }) == "a value comes only from the step that records it"
}
