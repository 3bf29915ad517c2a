// Recording steps and values in a run. It's for access.stet to say who may.
part of run

// Completes the next step, or passes an earlier check again. `typed` has a text for each field.
// It's for step_time.stet to judge `done_at`.
pub fn Run.complete(
  edit self,
  index: Int,
  typed: [Typed],
  by: Str,
  now: Moment,
  done_at: Moment? = none,
) {
  claim succeeds
    == (run_rules.is_open(old self, index)
      and run_rules.is_ready(old self, index, now)
      and fits(typed, (old @steps)[index]))
  claim if succeeds { are_saved(typed, (old @steps)[index].fields, @values) }

  // These are quick to prove here, and the proof for the whole server then has less to find.
  claim if succeeds { run_rules.completes_only_ready_steps(old self, self, now) }
  claim if succeeds { run_rules.has_true_stamps(old self, self, by, now) }
  claim if succeeds { run_rules.records_in_turn(old self, self) }
  claim if succeeds { run_rules.has_sources(old self, self, by, now) }
  claim if succeeds { run_rules.heeds_failures(old self, self, by, now) }
  claim if succeeds { run_rules.has_causes(old self, self) }
  claim if succeeds and old @status == :held(by) and @keeps_offers_and_failures {
    run_rules.is_fair_edit(old self, self, by, now)
  }

  @check_open(index)
  step = copy @steps[index]
  @check_ready(step, now)
  @outcomes[index] = Outcome { has_passed: true, by, at: now, used: @values_in(step), done_at }
  _ = @undermined.swap_remove(index)
  store_values(edit @values, step, typed)
  if index == @position { @move_on(now) }
}

pub fn Run.move_on(edit self, now: Moment) {
  @position += 1
  @offer = none
  if @steps[@position..].any(step => @is_due(step)) { return }
  @status = if @rollback is none { :finished(now) } else { :rolled_back(now) }
}

// Bad news is always welcome, so this doesn't wait for other checks to be fresh.
pub fn Run.fail_check(edit self, index: Int, by: Str, now: Moment) {
  claim succeeds
    == (run_rules.is_open(old self, index) and (old @steps).get(index)?.good_for is not none)
  claim if succeeds {
    every other, step in @steps {
      if other == index or step.checks.has(index) {
        every later: Moment { not run_rules.is_still_good(self, other, later) }
      }
    }
  }

  claim if succeeds { run_rules.heeds_failures(old self, self, by, now) }
  claim if succeeds { run_rules.has_causes(old self, self) }

  @check_open(index)
  if not @steps[index].is_check() { fail calls.invalid("That step isn't a check.") }
  @outcomes[index] = Outcome { has_passed: false, by, at: now, used: @values_in(@steps[index]) }
  undermine(edit @undermined, @checks_resting_on(index), index)
}

pub fn undermine(edit undermined: Map<Int, Int>, checks: [Int], behind: Int) {
  claim every check: Int {
    undermined.get(check)
      == if checks.has(check) { some(behind) } else { (old undermined).get(check) }
  }

  for check in checks { undermined[check] = behind }
}

// The checks that have been made, and that rely on this one directly or through others.
pub fn Run.checks_resting_on(self, index: Int) -> List<Int> {
  claim every other: Int {
    result.has(other) == (@outcomes.has(other) and run_rules.is_behind(self, index, other))
  }

  @outcomes.keys().filter(other => {
    @steps.get(other) is some(step) and step.is_check() and step.checks.has(index)
  })
}

// Fills in a value that was left for later, or corrects one.
pub fn Run.set_value(edit self, name: Str, typed: Typed) {
  claim if succeeds { @values.get(name) == value_of(typed) }
  claim if succeeds { run_rules.may_be_corrected(old self, name) }
  claim every other, value in @values { other == name or (old @values).get(other) == value }

  unreached = calls.invalid("No step that's been done records that value.")
  index = @steps.find_where(step => step.records(name)) else fail unreached
  if not @has_reached(index) { fail unreached }
  source = @steps[index]
  if source.is_check() {
    fail calls.invalid("To change {name}, repeat the check “{source.title}”.")
  }

  value = value_of(typed) else fail calls.invalid("Enter a value for {name}.")
  if @values.get(name) == value { fail calls.invalid("That's already the value of {name}.") }
  @values[name] = value
}

fn Run.check_open(self, index: Int) {
  if index < 0 or index >= @steps.size { fail calls.invalid("This run has no such step.") }
  if not @is_done(index) and not @is_due(@steps[index]) {
    if @rollback is none { fail calls.invalid("That step is only for a rollback.") }
    fail calls.invalid(
      "This run is being rolled back, and step {@number(index)} is no part of that."
    )
  }

  if index > @position {
    fail calls.invalid("Step {@number(@position)} has to be done first.")
  }

  if index < @position and not (@steps[index].is_check() and @still_needs(index)) {
    fail calls.invalid("Step {@number(index)} is already done.")
  }
}

fn Run.check_ready(self, step: Step, now: Moment) {
  // The rules would all hold if every step were refused, so this says exactly when one isn't.
  claim succeeds
    == (step.checks.all(check => @is_fresh(check, now))
      and step.blanks.all(name => @values.has(name)))

  if step.checks.first_where(check => not @is_fresh(check, now)) is some(stale) {
    fail calls.invalid("The check “{@steps[stale].title}” is stale. Repeat it first.")
  }

  if step.blanks.first_where(name => not @values.has(name)) is some(empty) {
    fail calls.invalid("{empty} is still empty. Fill it in first.")
  }
}

spec fn fits(typed: [Typed], step: Step) -> Bool {
  typed.size == step.fields.size
    and every i, field in step.fields { field.can_wait or value_of(typed[i]) is not none }
}

// No two of a published step's fields share a name. If they did, the last would win.
spec fn are_saved(typed: [Typed], fields: [Field], values: Map<Text, Value>) -> Bool {
  every i, field in fields {
    value_of(typed[i]) is none
      or values.get(field.name) == value_of(typed[i])
      or any later in i + 1..fields.size { fields[later].name == field.name }
  }
}

fn store_values(edit values: Map<Text, Value>, step: Step, typed: [Typed]) {
  claim succeeds == fits(typed, step)
  claim if succeeds { are_saved(typed, step.fields, values) }
  claim every name, _ in old values { values.has(name) }
  claim every name, value in values { (old values).get(name) == value or step.records(name) }

  if typed.size != step.fields.size { fail calls.invalid("Those values don't fit this step.") }
  for i, field in step.fields {
    if value_of(typed[i]) is some(value) {
      values[field.name] = value
    } else if not field.can_wait {
      fail calls.invalid("Enter a value for {field.name}.")
    }
  }
}

fn value_of(typed: Str) -> Value? {
  if is_empty_value(typed) { none } else { Value.of(Text(unicode.trim(typed))) }
}
