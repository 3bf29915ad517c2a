// What a run with rollback steps takes, with no server.
import ./rollback
import ./run { Answer }
import ./support/clock { minute }
import ./support/failover { run_at }
import ./support/switchover {
  drop, finish, reach, restore, rolling_back, switch, switchover_at, unfreeze, verify,
}

test "until a rollback starts, its steps hold nothing up, and make no check one to repeat" {
  var run = switchover_at(drop)
  expect not run.still_needs(verify)
  expect run.complete(verify, ["bk-8"], "ann", minute(40)) fails e
    and e.message == "Step 2 is already done."
  expect run.complete(reach, [], "ann", minute(40)) fails e
    and e.message == "That step is only for a rollback."
  for index in [drop, finish] { run.complete(index, [], "ann", minute(40)) }
  expect run.status == :finished(minute(40))
}

test "stale or failed checks and empty blanks don't prevent a rollback" {
  var run = switchover_at(switch)
  run.fail_check(verify, "ann", minute(1))
  rollback.start(edit run, :may_have_been)
  expect run.position == reach and run.course() == [reach, restore, unfreeze]
}

test "in a rollback, only the values of steps that it covers or has done can be set" {
  answer = each(Answer.all)
  var run = rolling_back(switch, answer)
  run.set_value("Old", "db-0")
  run.set_value("Timeline", "7") catch e { expect e.message.starts_with("No step") }
  expect run.values.has("Timeline") == (answer is :may_have_been)
}

test "the example can be rolled back from its promotion on, with nothing to look up or repeat" {
  (position, answer) = (each(3..6), each(Answer.all))
  var run = run_at(position)
  if position == 5 { run.set_value("Ticket", "OPS-1") }
  run.note_offer("ann", minute(0))
  plan = rollback.plans(run).first_where(it => it.answer == answer) else never
  expect plan.left_as_they_are == [0]  // Naming the hosts changes nothing.
  if position == 3 and answer is :not_carried_out { return }

  rollback.start(edit run, answer)
  for index in plan.steps { run.complete(index, [], "ann", minute(600)) }
  expect run.status == :rolled_back(minute(600))
}
