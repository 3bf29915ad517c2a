// How a saved run may change, whichever mutation changes it. `State.rules` applies these.
//
// They're written from the brief, and call nothing in run.stet on purpose. A slip there is then
// caught here, and isn't repeated.
import server/private_rows { Private, Reader }
import server/saved_state { Tx }
import ./procedure { Step }
import ./recall
import ./run { Answer, Offer, Run, Value }
import ./runbook_rules { has_field }
import ./state { Runbook, Runs, State }

pub fn keep(before: State, after: State, reader: Reader, edit tx: Tx) {
  are_all_there = after.runs.all_changes(before.runs, (_, old_row, new_row) => {
    new_row?.read(reader) is some(saved) and (old_row is not none or is_new(saved, tx))
  })

  kept_runs = tx.keeps_rule("a run starts empty, and is never deleted", are_all_there)
  proved require kept_runs

  keep_edits(before.runs, after.runs, reader, edit tx)
  keep_origins(before, after.runs, reader, edit tx)
}

fn keep_edits(before: Runs, after: Runs, reader: Reader, edit tx: Tx) {
  // A pass over a large run is slow, so the rules are only tried one by one to name a broken one.
  if all_edits(before, after, reader, (a, b) => obeys_all(a, b, tx)) { return }
  for rule in Rule.all {
    is_obeyed =
      all_edits(before, after, reader, (a, b) => obeys(rule, a, b, tx.user_id, tx.now, :saved))
    kept_rule = tx.keeps_rule(rule.promise, is_obeyed)
    proved require kept_rule
  }
}

fn keep_origins(before: State, after: Runs, reader: Reader, edit tx: Tx) {
  are_published = after.all_changes(before.runs, (_, old_row, new_row) => {
    (none, some(started)) = (old_row, new_row?.read(reader)) else return true
    before.runbooks.get(started.runbook_id) is some(runbook) and is_run_of(started, runbook)
  })

  kept_origin = tx.keeps_rule("a run starts as the published version that it names", are_published)
  proved require kept_origin
}

// Tests each run that has been edited, as it was and as it has become.
fn all_edits(before: Runs, after: Runs, reader: Reader, is_allowed: fn(Run, Run) -> Bool) -> Bool {
  after.all_changes(before, (_, old_row, new_row) => {
    (some(was), some(edited)) = (old_row?.read(reader), new_row?.read(reader)) else return true
    is_allowed(was, edited)
  })
}

// A new run belongs to whoever started it, and has nothing recorded in it.
pub fn is_new(run: Run, tx: Tx) -> Bool {
  is_held_by(run, tx.user_id)
    and run.position == 0
    and run.rollback is none
    and run.outcomes.is_empty()
    and run.values.is_empty()
    and run.keeps_offers_and_failures
    and run.undermined.is_empty()
    and run.offer == new_offer(run, tx.user_id, tx.now)
}

fn is_run_of(run: Run, runbook: Runbook) -> Bool {
  not runbook.is_retired
    and run.version == runbook.version
    and run.title == runbook.procedure.heading.title
    and run.steps == runbook.procedure.steps
}

// ## The rules for an edit

// To add a rule, add a row here. The compiler then asks for its test in `obeys`, and it's checked
// and proved along with the rest. Break it on purpose in state.tests.
table Rule | promise: Literal {
  holder   | "only its holder records anything in a run"
  course   | "a run keeps its steps, and takes them in order"
  rollback | "a rollback starts only where it may, and never changes"
  ready    | "no step is completed with a stale check or an empty blank"
  stamps   | "a step is stamped with who did it, and when"
  passes   | "a run moves on only when its step has just passed"
  turns    | "no step is undone, or recorded out of turn"
  values   | "no value is erased"
  sources  | "a value comes only from the step that records it"
  ending   | "a run's end is stamped with the true time"
  failures | "a failure undermines just the checks that rely on it"
  offers   | "a step's first offer is kept until the step is done"
}

// A mutation edits a run, and then `State.save_run` notes any new offer and saves it.
type Stage = edited | saved

fn obeys(rule: Rule, before: Run, after: Run, user_id: Str, now: Moment, stage: Stage) -> Bool {
  // This is the rules' only exception. A run that was saved before runs kept their offers and
  // failures has those just in its log, and its next change brings them in (recall.stet). So that
  // change can't be compared with the offer and the undermined checks that were saved.
  is_recalled = not before.keeps_offers_and_failures

  match rule {
    :holder => respects_holder(before, after, user_id)
    :course => keeps_its_course(before, after)
    :rollback => rolls_back_fairly(before, after) and (is_recalled or fits_offer(before, after))
    :ready => completes_only_ready_steps(before, after, now)
    :stamps => has_true_stamps(before, after, user_id, now)
    :passes => skips_no_step(before, after, user_id, now)
    :turns => records_in_turn(before, after)
    :values => erases_no_value(before, after)
    :sources => has_sources(before, after, user_id, now)
    :ending => ends_on_time(after, now)
    :failures =>
      heeds_failures(before, after, user_id, now) and (is_recalled or has_causes(before, after))
    :offers => {
      first = if is_recalled { after.offer } else { before.offer }
      keeps_first_offer(before, after, first, user_id, now, stage)
    }
  }
}

pub fn obeys_all(before: Run, after: Run, tx: Tx) -> Bool {
  Rule.all.all(it => obeys(it, before, after, tx.user_id, tx.now, :saved))
}

// What a mutation has to show of its edit.
pub spec fn is_fair_edit(before: Run, after: Run, user_id: Str, now: Moment) -> Bool {
  opaque
  Rule.all.all(it => obeys(it, before, after, user_id, now, :edited))
}

// Catching a run up with its log only ever holds steps back.
pub proof fn stays_fair(saved: Run, found: Run, edited: Run, user_id: Str, now: Moment) {
  require recall.is_read_from(found, saved) and is_fair_edit(found, edited, user_id, now)
  claim is_fair_edit(saved, edited, user_id, now)
}

// All that anyone else can do to a run is take it for themselves, and only until it has ended.
fn respects_holder(before: Run, after: Run, user_id: Str) -> Bool {
  is_takeover = before.status is :held(_) | :waiting
    and is_held_by(after, user_id)
    and after.position == before.position
    and after.outcomes == before.outcomes
    and after.values == before.values
    and after.rollback == before.rollback

  is_held_by(before, user_id) or is_takeover
}

fn keeps_its_course(before: Run, after: Run) -> Bool {
  has_done_last = has_moved_on(before, after) and not any_remaining(after, _ => true)
  after.steps == before.steps
    and after.runbook_id == before.runbook_id
    and after.version == before.version
    and after.title == before.title
    and after.label == before.label
    and after.started_at == before.started_at
    and (starts_rollback(before, after) or before.position <= after.position <= before.position + 1)
    and (after.status is :finished(_)) == (has_done_last and after.rollback is none)
    and (after.status is :rolled_back(_)) == (has_done_last and after.rollback is not none)
}

pub fn starts_rollback(before: Run, after: Run) -> Bool {
  before.rollback is none and after.rollback is not none
}

pub fn has_moved_on(before: Run, after: Run) -> Bool {
  after.position != before.position and not starts_rollback(before, after)
}

// Starting a rollback takes the run to the first of its steps, and records nothing else.
pub fn rolls_back_fairly(before: Run, after: Run) -> Bool {
  (none, some(rollback)) =
    (before.rollback, after.rollback) else return after.rollback == before.rollback

  rollback.stopped_at == before.position
    and has_way_back(before, rollback.answer)
    and after.position > before.position
    and after.steps.find_where(step => is_due(after, step)) == after.position
    and after.outcomes == before.outcomes
    and after.values == before.values
}

// A new rollback has an answer just if the next step had been offered, and that offer's values.
fn fits_offer(before: Run, after: Run) -> Bool {
  (none, some(rollback)) = (before.rollback, after.rollback) else return true
  (rollback.answer is none) == (before.offer is none)
    and rollback.shown == (before.offer?.shown else [])
}

pub spec fn may_roll_back(run: Run, answer: Answer?) -> Bool {
  run.rollback is none and (answer is none) == (run.offer is none) and has_way_back(run, answer)
}

fn has_way_back(run: Run, answer: Answer?) -> Bool {
  covered = covered_from(run.position, answer)
  covered <= run.steps.size
    and not run.steps[..covered].any(step => step.is_point_of_no_return)
    and run.steps.any(step => step.undoes is some(main) and main < covered)
}

// How many main steps a rollback covers, if it starts at this position.
fn covered_from(position: Size, answer: Answer?) -> Int {
  position + if answer == :may_have_been { 1 } else { 0 }
}

fn ends_on_time(run: Run, now: Moment) -> Bool {
  if run.status is :finished(at) | :abandoned(at) | :rolled_back(at) { at == now } else { true }
}

// Every step that this change moves past or passes again was ready for that.
pub fn completes_only_ready_steps(before: Run, after: Run, now: Moment) -> Bool {
  is_advance_ready = not has_moved_on(before, after) or is_ready(before, before.position, now)
  is_advance_ready and after.outcomes.all((index, outcome) => {
    before.outcomes.get(index) == outcome or not outcome.has_passed or is_ready(before, index, now)
  })
}

// A new outcome says truly who recorded it, when, and with which values.
pub fn has_true_stamps(before: Run, after: Run, user_id: Str, now: Moment) -> Bool {
  after.outcomes.all((index, outcome) => {
    before.outcomes.get(index) == outcome
      or (outcome.at == now
        and outcome.by == user_id
        and outcome.used == values_in_blanks(before, index))
  })
}

fn skips_no_step(before: Run, after: Run, user_id: Str, now: Moment) -> Bool {
  not has_moved_on(before, after)
    or (is_next(before, before.position) and has_just_passed(after, before.position, user_id, now))
}

// Only a check can fail, and the next step can't pass without moving the run on.
pub fn records_in_turn(before: Run, after: Run) -> Bool {
  are_all_kept = before.outcomes.all((index, _) => after.outcomes.has(index))
  are_all_kept and after.outcomes.all((index, outcome) => {
    is_possible = if outcome.has_passed { index < after.position } else { is_check(before, index) }
    before.outcomes.get(index) == outcome or (is_open(before, index) and is_possible)
  })
}

fn erases_no_value(before: Run, after: Run) -> Bool {
  before.values.all((name, _) => after.values.has(name))
}

pub fn has_sources(before: Run, after: Run, user_id: Str, now: Moment) -> Bool {
  after.values.all((name, value) => {
    before.values.get(name) == value
      or may_be_corrected(before, name)
      or is_from_a_pass(before, after, name, user_id, now)
  })
}

// The value's step is done or covered by a rollback, and isn't a check.
pub fn may_be_corrected(run: Run, name: Str) -> Bool {
  for index, step in run.steps {
    is_reached = is_done(run, index) or is_covered(run, index)
    if is_reached and step.good_for is none and has_field(step, name) { return true }
  }

  false
}

// A repeat within the same millisecond leaves a check's outcome as it was, and then no other rule
// sees it. So this asks again whether the step was open and ready.
fn is_from_a_pass(before: Run, after: Run, name: Str, user_id: Str, now: Moment) -> Bool {
  after.outcomes.any((index, _) => {
    has_just_passed(after, index, user_id, now)
      and before.steps.get(index) is some(step)
      and has_field(step, name)
      and is_open(before, index)
      and is_ready(before, index, now)
  })
}

// A check is undermined from when one behind it fails until it's passed again itself.
pub fn heeds_failures(before: Run, after: Run, user_id: Str, now: Moment) -> Bool {
  are_all_marked = after.outcomes.all((index, outcome) => {
    outcome.has_passed
      or before.outcomes.get(index) == outcome
      or after.outcomes.all(
        (other, _) => after.undermined.has(other) or not is_behind(before, index, other)
      )
  })

  are_all_kept = before.undermined.all((index, _) => {
    after.undermined.has(index)
      or (has_just_passed(after, index, user_id, now) and is_ready(before, index, now))
  })

  are_all_marked and are_all_kept
}

// No check is undermined except by the failure of one behind it.
pub fn has_causes(before: Run, after: Run) -> Bool {
  after.undermined.all((index, behind) => {
    before.undermined.get(index) == behind
      or (is_behind(before, behind, index) and after.outcomes.get(behind)?.has_passed == false)
  })
}

pub fn is_behind(run: Run, behind: Int, check: Int) -> Bool {
  is_check(run, check) and run.steps[check].checks.has(behind)
}

// `first` is the offer that had been made before this change, if any.
fn keeps_first_offer(
  before: Run,
  after: Run,
  first: Offer?,
  user_id: Str,
  now: Moment,
  stage: Stage,
) -> Bool {
  if not after.keeps_offers_and_failures { return false }
  if after.position == before.position and first is not none { return after.offer == first }
  after.offer == if stage is :saved { new_offer(after, user_id, now) } else { none }
}

pub fn new_offer(run: Run, user_id: Str, now: Moment) -> Offer? {
  if not is_on_offer(run, now) { return none }
  Offer { to: user_id, at: now, revision: run.revision, shown: values_in_blanks(run, run.position) }
}

pub fn is_on_offer(run: Run, now: Moment) -> Bool {
  is_next(run, run.position)
    and not is_check(run, run.position)
    and is_ready(run, run.position, now)
}

fn has_just_passed(run: Run, index: Int, user_id: Str, now: Moment) -> Bool {
  run.outcomes.get(index) is some(latest)
    and latest.has_passed
    and latest.by == user_id
    and latest.at == now
}

// The next step is open, and so is an earlier check that a remaining step relies on.
pub fn is_open(run: Run, index: Int) -> Bool {
  if index >= run.position { return is_next(run, index) }
  is_check(run, index)
    and is_done(run, index)
    and any_remaining(run, step => step.checks.has(index))
}

fn is_next(run: Run, index: Int) -> Bool {
  index == run.position and run.steps.get(index) is some(step) and is_due(run, step)
}

fn any_remaining(run: Run, is_wanted: fn(Step) -> Bool) -> Bool {
  run.position <= run.steps.size
    and run.steps[run.position..].any(step => is_due(run, step) and is_wanted(step))
}

// The main steps are due until a rollback starts, and then the rollback steps of those it covers.
fn is_due(run: Run, step: Step) -> Bool {
  if step.undoes is some(main) { is_covered(run, main) } else { run.rollback is none }
}

fn is_covered(run: Run, index: Int) -> Bool {
  run.rollback is some(rollback) and index < covered_from(rollback.stopped_at, rollback.answer)
}

fn is_done(run: Run, index: Int) -> Bool {
  step = run.steps.get(index) else return false
  is_dropped =
    run.rollback is some(rollback) and index >= rollback.stopped_at and not is_due(run, step)
  index < run.position and not is_dropped
}

pub fn is_check(run: Run, index: Int) -> Bool {
  run.steps.get(index) is some(step) and step.good_for is not none
}

fn is_held_by(run: Run, user_id: Str) -> Bool { run.status is :held(holder) and holder == user_id }

pub fn is_ready(run: Run, index: Int, now: Moment) -> Bool {
  run.steps.get(index) is some(step)
    and step.blanks.all(name => run.values.has(name))
    and step.checks.all(check => is_still_good(run, check, now))
}

pub fn is_still_good(run: Run, index: Int, now: Moment) -> Bool {
  run.steps.get(index) is some(check)
    and check.good_for is some(minutes)
    and run.outcomes.get(index) is some(latest)
    and latest.has_passed
    and not run.undermined.has(index)
    and now < latest.at + 1m * minutes
    and latest.at <= now + 1m  // Otherwise the clock has been set back.
    and latest.used == values_in_blanks(run, index)
}

fn values_in_blanks(run: Run, index: Int) -> List<Value?> {
  step = run.steps.get(index) else return []
  step.blanks.map(name => copy run.values.get(name))
}
