// The harm that a given time must never do to a run's timeline, in words of its own.
import server/saved_state { Tx }
import ./events { Entry, Event }
import ./run { Run }
import ./run_rules
import ./time_rules

// No step is said to be done after it was recorded, or a whole minute before its run began. What
// the run says of it is in the log's entry too.
pub proof fn is_within_the_run(
  before: Run,
  after: Run,
  tx: Tx,
  event: Event,
  entries: [Entry],
  index: Int,
) {
  require run_rules.obeys_all(before, after, tx)
  require time_rules.is_fair_entry(event, before, after, entries, tx.now)
  require after.outcomes.get(index) != before.outcomes.get(index)
  claim if after.outcomes.get(index) is some(outcome) and outcome.done_at is some(given) {
    given <= outcome.at
      and after.started_at.micros() - given.micros() < 60_000_000
      and after.steps.get(index) is some(step)
      and step.good_for is none
      and event is :completed(report)
      and report.index == index
      and report.done_at == given
  }
}

// Once a step that isn't a check is done, neither of its times changes.
pub proof fn is_never_changed(before: Run, after: Run, tx: Tx, index: Int) {
  require run_rules.obeys_all(before, after, tx)
  require index < before.position
    and before.steps.get(index) is some(step)
    and step.good_for is none
  claim after.outcomes.get(index) == before.outcomes.get(index)
}

// Handovers, corrections, and failed or repeated checks neither allow a time nor forbid one.
pub proof fn ignores_other_changes(
  given: Moment,
  run: Run,
  entries: [Entry],
  longer: [Entry],
  now: Moment,
) {
  require longer.last() is some(newest)
    and identical(longer[..longer.size - 1], entries)
    and newest.event is not :completed(_) | :rollback_started(_)
  claim time_rules.may_give(given, run, run.position, longer, now)
    == time_rules.may_give(given, run, run.position, entries, now)
}
