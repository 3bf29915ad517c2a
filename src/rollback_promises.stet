// The harm that a rollback must never do, in words of its own. run_rules.stet judges one change at
// a time, and these proofs show what that comes to over a run's whole life.
import server/saved_state { Tx }
import ./run { Run }
import ./run_rules

spec fn covers(run: Run, main: Int) -> Bool {
  run.rollback is some(it)
    and (main < it.stopped_at or (main == it.stopped_at and it.answer == :may_have_been))
}

spec fn is_owed(run: Run, index: Int) -> Bool {
  run.steps.get(index)?.undoes is some(main) and covers(run, main)
}

// No point of no return is covered, the run took only main steps before its rollback, and no
// rollback step has been tried unless it's owed and its turn has come. A run that's called rolled
// back has got past every step that it owed.
spec fn is_sound(run: Run) -> Bool {
  every index, step in run.steps {
    not (step.is_point_of_no_return and covers(run, index))
      and (step.undoes is none or index >= (run.rollback?.stopped_at else run.position))
      and (if step.undoes is not none and run.outcomes.has(index) {
        is_owed(run, index) and index <= run.position
      })
      and (if run.status is :rolled_back(_) and is_owed(run, index) { index < run.position })
  }
}

pub proof fn starts_sound(run: Run, tx: Tx) {
  require run_rules.is_new(run, tx)
  claim is_sound(run)
}

pub proof fn stays_sound(before: Run, after: Run, tx: Tx) {
  require is_sound(before) and run_rules.obeys_all(before, after, tx)
  claim is_sound(after)
}

// A run only gets past a step that it owes by completing it, when it's next.
pub proof fn skips_nothing_owed(before: Run, after: Run, tx: Tx, index: Int) {
  require run_rules.obeys_all(before, after, tx)
  require is_owed(after, index) and index < after.position
  require not (is_owed(before, index) and index < before.position)
  claim is_owed(before, index) and index == before.position
  claim after.outcomes.get(index) is some(latest) and latest.has_passed and latest.at == tx.now
}

// From the change that starts a rollback on, a main step is only recorded if it's a completed
// check.
pub proof fn completes_no_main_step(before: Run, after: Run, tx: Tx, index: Int) {
  require run_rules.obeys_all(before, after, tx)
  require after.outcomes.get(index) != before.outcomes.get(index)
  claim if after.rollback is some(rollback)
      and after.steps.get(index) is some(step)
      and step.undoes is none {
    step.good_for is not none and index < rollback.stopped_at
  }
}
