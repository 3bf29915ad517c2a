// Which times the holder may give for when a step was done.
//
// The limits are read from the log. A run keeps only a check's latest outcome, and not when its
// rollback started, but its log has both, whichever release wrote it.
import calls
import ./events { Entry }
import ./run { Run }
import ./time_rules

// `given` is the start of a minute, and `entries` is the run's log so far, oldest first.
pub fn check(given: Moment, run: Run, index: Int, entries: [Entry], now: Moment) {
  claim if 0 <= index < run.steps.size and given == given.round_down(1m) {
    succeeds == time_rules.may_give(given, run, index, entries, now)
  }

  if run.steps[index].is_check() {
    fail refusal("A check counts from when it's recorded, so it can't be given a time.")
  }

  if given > now { fail refusal("That time is in the future.") }
  if is_too_early(given, run.started_at) { fail refusal("That time is before the run started.") }
  if entries.any(it => it.event is :rollback_started(_) and is_too_early(given, it.at)) {
    fail refusal("That time is before the rollback started.")
  }

  previous = entries.last_where(it => it.event is :completed(_)) else return
  if previous.event is :completed(report) and is_too_early(given, report.done_at else previous.at) {
    fail refusal("That time is before step {run.number_and_title(report.index)}, was done.")
  }
}

fn is_too_early(given: Moment, limit: Moment) -> Bool { given < limit.round_down(1m) }

fn refusal(why: Str) -> calls.CallError { calls.invalid(why, field: "done_at") }
