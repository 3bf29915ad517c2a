// One run of a runbook, and what can be recorded in it. These functions are given the time, and
// leave it to access.stet to say who may call them.
import calls
import unicode
import server/store
import ../share/blanks { Piece }
import ../share/recording { Typed }
import ./emptiness { is_empty_value }
import ./procedure { Field, Step }
import ./run_rules

// A run has room for only one holder, whose user id this is.
pub type Status = held(Text) | waiting | finished(Moment) | abandoned(Moment) | rolled_back(Moment)

pub type Value = Text where not it.is_blank()

// `at` is when it was recorded, and `used` has what was in each of the step's blanks then.
// `done_at` is when the holder said that they did the step, if they did say.
pub data Outcome {
  has_passed: Bool,
  by: Text,
  at: Moment,
  used: List<Value?>,
  done_at: Moment? = none,
}

// Who was first free to carry a step out, when, and at which of the run's revisions. `shown` has
// what was in each of its blanks then. Only a rollback needs that, so it's no matter that an offer
// from before there were rollbacks has it empty.
pub data Offer { to: Text, at: Moment, revision: Int, shown: List<Value?> = [] }

// What the holder says of a step that has been offered, when they start a rollback.
pub type Answer = not_carried_out | may_have_been

// `stopped_at` is the main step that was next. There's an answer just if that had been offered, and
// `shown` is from that offer.
pub data Rollback { stopped_at: Size, answer: Answer?, shown: List<Value?> }

// How many of the main steps it covers.
pub fn Rollback.covered(self) -> Int {
  if @answer is some(:may_have_been) { @stopped_at + 1 } else { @stopped_at }
}

pub fn Rollback.includes(self, step: Step) -> Bool {
  step.undoes is some(main) and main < @covered()
}

pub data Run {
  runbook_id: Text,
  version: Int,
  title: Text,
  label: Text,
  steps: List<Step>,
  started_at: Moment,
  status: Status,
  position: Size = 0,  // The next step's index. A rollback jumps to its first step.
  outcomes: Map<Int, Outcome> = Map(),  // The latest for each step, by its index.
  values: Map<Text, Value> = Map(),
  revision: Int = 0,  // This goes up with every change that's saved.

  // The checks that haven't been passed since one behind them failed, each with the one that did.
  undermined: Map<Int, Int> = Map(),
  offer: Offer? = none,  // This is for the next step, once that has been offered.

  // This is false if the run was last saved before runs kept `undermined` and `offer`. Those are
  // then only in its log (recall.stet).
  keeps_offers_and_failures: Bool = false,
  rollback: Rollback? = none,
}

pub Run is store.Row { keeps_offers_and_failures as "is_tracked" }

// The same run, with an offer and perhaps more undermined checks.
pub spec fn Run.is_caught_up_from(self, saved: Run) -> Bool {
  identical(self, Run {
    ..saved,
    undermined: @undermined,
    offer: @offer,
    keeps_offers_and_failures: true,
  }) and every check, _ in saved.undermined { @undermined.has(check) }
}

pub spec fn Run.is_read_from(self, saved: Run) -> Bool {
  if saved.keeps_offers_and_failures or saved.ended_at() is not none {
    identical(self, saved)
  } else {
    @is_caught_up_from(saved)
  }
}

// Which run a screen is showing, and how many changes it had had by then.
pub data Bookmark { id: Text, revision: Int }

// An `outdated` check was made with a value that has changed since, and an `undermined` one
// before the failure of a check that it relies on.
pub type Freshness =
  | not_done
  | fresh(until: Moment)
  | expired
  | failed
  | outdated
  | undermined(by: Int)

// If the server's clock is set back by more than this, a check's age can't be trusted.
const clock_slack = 1m

// This is `not_done` for a step that isn't a check.
pub fn Run.freshness(self, index: Int, now: Moment) -> Freshness {
  step = @steps.get(index) else return :not_done
  minutes = step.good_for else return :not_done
  outcome = @outcomes.get(index) else return :not_done
  if not outcome.has_passed { return :failed }
  if @undermined.get(index) is some(behind) { return :undermined(behind) }
  if outcome.used != @values_in(step) { return :outdated }
  until = outcome.at + 1m * minutes
  if outcome.at <= now + clock_slack and now < until { :fresh(until) } else { :expired }
}

pub fn Run.is_fresh(self, index: Int, now: Moment) -> Bool {
  claim result == run_rules.is_still_good(self, index, now)

  @freshness(index, now) is :fresh(_)
}

// Whether the run has to complete this step before it ends, or has done so.
pub fn Run.is_due(self, step: Step) -> Bool {
  if @rollback is some(rollback) { rollback.includes(step) } else { step.undoes is none }
}

pub fn Run.is_done(self, index: Int) -> Bool {
  index < @position and (index < (@rollback?.stopped_at else @position) or @is_due(@steps[index]))
}

// Whether the step is done, or is covered by a rollback as if it were.
pub fn Run.has_reached(self, index: Int) -> Bool {
  @is_done(index) or index < (@rollback?.covered() else 0)
}

// The time that's shown for a completed step. A check has none, since it can be repeated.
pub fn Run.done_at(self, index: Int) -> Moment? {
  if @steps[index].is_check() { return none }
  @outcomes.get(index).map(it => it.done_at else it.at)
}

pub fn Run.number(self, index: Int) -> Text { procedure.number(@steps, index) }

// Such as "4 of 6", or in a rollback, "5.2 (2 of 3)".
pub fn Run.place(self) -> Text {
  course = @course()
  progress = "{course.count(index => index <= @position)} of {course.size}"
  if @rollback is none or not course.has(@position) {
    progress
  } else {
    "{@number(@position)} ({progress})"
  }
}

// The indexes of the steps that are due, in order.
pub fn Run.course(self) -> List<Int> {
  List.filled_by(@steps.size, index => index).filter(index => @is_due(@steps[index]))
}

// Whether a step that's still to do relies on this check.
pub fn Run.still_needs(self, index: Int) -> Bool {
  @steps[@position..].any(step => @is_due(step) and step.checks.has(index))
}

pub fn Run.ended_at(self) -> Moment? {
  match @status {
    :finished(at) | :abandoned(at) | :rolled_back(at) => at
    :held(_) | :waiting => none
  }
}

pub fn Run.fill(self, pieces: [Piece]) -> Text { blanks.filled(pieces, name => @values.get(name)) }

pub fn Run.values_in(self, step: Step) -> List<Value?> {
  step.blanks.map(name => copy @values.get(name))
}

// ## Offers

// Notes that the next step has been offered, if this is the first time. It's called for every
// change, and only a holder's change can make a step ready, so its maker is who gets the offer.
pub fn Run.note_offer(edit self, by: Str, now: Moment) {
  claim identical(self, Run { ..old self, offer: @offer })
  claim @offer == if old @offer is none { run_rules.new_offer(self, by, now) } else { old @offer }

  if @offer is none and @is_offering(now) {
    @offer = Offer { to: by, at: now, revision: @revision, shown: @values_in(@steps[@position]) }
  }
}

// Whether the next step may have been carried out without being recorded.
pub fn Run.is_in_doubt(self, now: Moment) -> Bool {
  claim result
    == (@offer is some(offer)
      and @status is :held(_) | :waiting
      and (offer.revision != @revision or not run_rules.is_on_offer(self, now)))

  offer = @offer else return false
  @ended_at() is none and (offer.revision != @revision or not @is_offering(now))
}

fn Run.is_offering(self, now: Moment) -> Bool {
  claim result == run_rules.is_on_offer(self, now)

  @steps.get(@position) is some(step)
    and @is_due(step)
    and not step.is_check()
    and step.checks.all(check => @is_fresh(check, now))
    and step.blanks.all(name => @values.has(name))
}

// ## Recording

// Completes the next step, or passes an earlier check again. `typed` has a text for each field.
// It's for step_time.stet to judge `done_at`.
pub fn Run.complete(
  edit self,
  index: Int,
  typed: [Typed],
  by: Str,
  now: Moment,
  done_at: Moment? = none,
) {
  claim succeeds
    == (run_rules.is_open(old self, index)
      and run_rules.is_ready(old self, index, now)
      and fits(typed, (old @steps)[index]))
  claim if succeeds { are_saved(typed, (old @steps)[index].fields, @values) }

  // These are quick to prove here, and the proof for the whole server then has less to find.
  claim if succeeds { run_rules.completes_only_ready_steps(old self, self, now) }
  claim if succeeds { run_rules.has_true_stamps(old self, self, by, now) }
  claim if succeeds { run_rules.records_in_turn(old self, self) }
  claim if succeeds { run_rules.has_sources(old self, self, by, now) }
  claim if succeeds { run_rules.heeds_failures(old self, self, by, now) }
  claim if succeeds { run_rules.has_causes(old self, self) }
  claim if succeeds and old @status == :held(by) and @keeps_offers_and_failures {
    run_rules.is_fair_edit(old self, self, by, now)
  }

  @check_open(index)
  step = copy @steps[index]
  @check_ready(step, now)
  @outcomes[index] = Outcome { has_passed: true, by, at: now, used: @values_in(step), done_at }
  _ = @undermined.swap_remove(index)
  store_values(edit @values, step, typed)
  if index == @position { @move_on(now) }
}

pub fn Run.move_on(edit self, now: Moment) {
  @position += 1
  @offer = none
  if @steps[@position..].any(step => @is_due(step)) { return }
  @status = if @rollback is none { :finished(now) } else { :rolled_back(now) }
}

// Bad news is always welcome, so this doesn't wait for other checks to be fresh.
pub fn Run.fail_check(edit self, index: Int, by: Str, now: Moment) {
  claim succeeds
    == (run_rules.is_open(old self, index) and (old @steps).get(index)?.good_for is not none)
  claim if succeeds {
    every other, step in @steps {
      if other == index or step.checks.has(index) {
        every later: Moment { not run_rules.is_still_good(self, other, later) }
      }
    }
  }

  claim if succeeds { run_rules.heeds_failures(old self, self, by, now) }
  claim if succeeds { run_rules.has_causes(old self, self) }

  @check_open(index)
  if not @steps[index].is_check() { fail calls.invalid("That step isn't a check.") }
  @outcomes[index] = Outcome { has_passed: false, by, at: now, used: @values_in(@steps[index]) }
  undermine(edit @undermined, @checks_resting_on(index), index)
}

pub fn undermine(edit undermined: Map<Int, Int>, checks: [Int], behind: Int) {
  claim every check: Int {
    undermined.get(check)
      == if checks.has(check) { some(behind) } else { (old undermined).get(check) }
  }

  for check in checks { undermined[check] = behind }
}

// The checks that have been made, and that rely on this one directly or through others.
pub fn Run.checks_resting_on(self, index: Int) -> List<Int> {
  claim every other: Int {
    result.has(other) == (@outcomes.has(other) and run_rules.is_behind(self, index, other))
  }

  @outcomes.keys().filter(other => {
    @steps.get(other) is some(step) and step.is_check() and step.checks.has(index)
  })
}

// Fills in a value that was left for later, or corrects one.
pub fn Run.set_value(edit self, name: Str, typed: Typed) {
  claim if succeeds { @values.get(name) == value_of(typed) }
  claim if succeeds { run_rules.may_be_corrected(old self, name) }
  claim every other, value in @values { other == name or (old @values).get(other) == value }

  unreached = calls.invalid("No step that's been done records that value.")
  index = @steps.find_where(step => step.records(name)) else fail unreached
  if not @has_reached(index) { fail unreached }
  source = @steps[index]
  if source.is_check() {
    fail calls.invalid("To change {name}, repeat the check “{source.title}”.")
  }

  value = value_of(typed) else fail calls.invalid("Enter a value for {name}.")
  if @values.get(name) == value { fail calls.invalid("That's already the value of {name}.") }
  @values[name] = value
}

fn Run.check_open(self, index: Int) {
  if index < 0 or index >= @steps.size { fail calls.invalid("This run has no such step.") }
  if not @is_done(index) and not @is_due(@steps[index]) {
    if @rollback is none { fail calls.invalid("That step is only for a rollback.") }
    fail calls.invalid(
      "This run is being rolled back, and step {@number(index)} is no part of that."
    )
  }

  if index > @position {
    fail calls.invalid("Step {@number(@position)} has to be done first.")
  }

  if index < @position and not (@steps[index].is_check() and @still_needs(index)) {
    fail calls.invalid("Step {@number(index)} is already done.")
  }
}

fn Run.check_ready(self, step: Step, now: Moment) {
  // The rules would all hold if every step were refused, so this says exactly when one isn't.
  claim succeeds
    == (step.checks.all(check => @is_fresh(check, now))
      and step.blanks.all(name => @values.has(name)))

  if step.checks.first_where(check => not @is_fresh(check, now)) is some(stale) {
    fail calls.invalid("The check “{@steps[stale].title}” is stale. Repeat it first.")
  }

  if step.blanks.first_where(name => not @values.has(name)) is some(empty) {
    fail calls.invalid("{empty} is still empty. Fill it in first.")
  }
}

spec fn fits(typed: [Typed], step: Step) -> Bool {
  typed.size == step.fields.size
    and every i, field in step.fields { field.can_wait or value_of(typed[i]) is not none }
}

// No two of a published step's fields share a name. If they did, the last would win.
spec fn are_saved(typed: [Typed], fields: [Field], values: Map<Text, Value>) -> Bool {
  every i, field in fields {
    value_of(typed[i]) is none
      or values.get(field.name) == value_of(typed[i])
      or any later in i + 1..fields.size { fields[later].name == field.name }
  }
}

fn store_values(edit values: Map<Text, Value>, step: Step, typed: [Typed]) {
  claim succeeds == fits(typed, step)
  claim if succeeds { are_saved(typed, step.fields, values) }
  claim every name, _ in old values { values.has(name) }
  claim every name, value in values { (old values).get(name) == value or step.records(name) }

  if typed.size != step.fields.size { fail calls.invalid("Those values don't fit this step.") }
  for i, field in step.fields {
    if value_of(typed[i]) is some(value) {
      values[field.name] = value
    } else if not field.can_wait {
      fail calls.invalid("Enter a value for {field.name}.")
    }
  }
}

fn value_of(typed: Str) -> Value? {
  if is_empty_value(typed) { none } else { Value.of(Text(unicode.trim(typed))) }
}
