// Whether a check still counts.
part of run

// An `outdated` check was made with a value that has changed since, and an `undermined` one
// before the failure of a check that it relies on.
pub type Freshness =
  | not_done
  | fresh(until: Moment)
  | expired
  | failed
  | outdated
  | undermined(by: Int)

// If the server's clock is set back by more than this, a check's age can't be trusted.
const clock_slack = 1m

// This is `not_done` for a step that isn't a check.
pub fn Run.freshness(self, index: Int, now: Moment) -> Freshness {
  step = @steps.get(index) else return :not_done
  minutes = step.good_for else return :not_done
  outcome = @outcomes.get(index) else return :not_done
  if not outcome.has_passed { return :failed }
  if @undermined.get(index) is some(behind) { return :undermined(behind) }
  if outcome.used != @values_in(step) { return :outdated }
  until = outcome.at + 1m * minutes
  if outcome.at <= now + clock_slack and now < until { :fresh(until) } else { :expired }
}

pub fn Run.is_fresh(self, index: Int, now: Moment) -> Bool {
  claim result == run_rules.is_still_good(self, index, now)

  @freshness(index, now) is :fresh(_)
}
