// What a lead has to put right before a draft can be published, or may want to.
import unicode
import ../share/blanks
import ../share/places
import ../share/writing { DraftStep }
import ./procedure { Step, number }
import ./runbook_rules

// `steps` is what `written` compiles to.
pub fn first(written: [DraftStep], steps: [Step]) -> Text? {
  claim if result is none {
    steps.size > 0 and every i in 0..steps.size { has_no_problem(written, steps, i) }
  }

  if steps.is_empty() { return "Add a step first." }
  for index in 0..steps.size {
    if in_step(written, steps, index).first() is some(problem) {
      return "Step {number(steps, index)} has a problem. {problem}"
    }
  }

  none
}

pub fn in_step(written: [DraftStep], steps: [Step], index: Int) -> List<Text> {
  claim if result.is_empty() { has_no_problem(written, steps, index) }

  var found = steps[index].blanks.filter_map(name => with_blank(steps, index, name))
    + written[index].details.relies_on.filter_map(id => with_reliance(written, steps, index, id))

  // These include the checks behind others, and would repeat what has been found.
  if found.is_empty() {
    found = steps[index].checks.filter_map(check => with_check(steps, index, check))
  }

  if with_place(steps, index) is some(problem) { found.push(problem) }
  found + with_fields(steps, index)
}

// The checks that no later step relies on, which may be for want of a tick. The last of the main
// steps isn't one, nor of a list of rollback steps, since either may well end by checking its work.
pub fn loose_checks(steps: [Step]) -> List<Int> {
  List.filled_by(steps.size, index => index).filter(index => {
    later = steps[index + 1..]
    is_last = not later.any(it => it.undoes == steps[index].undoes)
    steps[index].is_check() and not is_last and not later.any(it => it.checks.has(index))
  })
}

spec fn has_no_problem(written: [DraftStep], steps: [Step], index: Int) -> Bool {
  ticks_earlier_checks(written, index)
    and has_new_names(steps, index)
    and runbook_rules.is_in_place(steps[index], steps[..index])
    and steps[index].checks.all(check => may_use(steps, index, check))
    and every name in steps[index].blanks {
      steps[..index].find_where(step => step.records(name)) is some(source)
        and may_use(steps, index, source)
    }
}

spec fn has_new_names(steps: [Step], index: Int) -> Bool {
  every field in steps[index].fields { not steps[..index].any(step => step.records(field.name)) }
}

spec fn ticks_earlier_checks(written: [DraftStep], index: Int) -> Bool {
  every id in written[index].details.relies_on {
    procedure.earlier_check(written, index, id) is not none
  }
}

fn with_blank(steps: [Step], index: Int, name: Str) -> Text? {
  if name.is_empty() {
    return "A blank has no name, or isn't closed with {blanks.closing}."
  }

  blank = blanks.written(name)
  source = steps.find_where(step => step.records(name)) else return "No step records {blank}."
  if not may_use(steps, index, source) {
    return "{blank} is recorded by {out_of_reach(steps, source)}."
  }

  if source < index { return none }
  "{blank} isn't recorded until step {number(steps, source)} is done."
}

fn with_reliance(written: [DraftStep], steps: [Step], index: Int, id: Str) -> Text? {
  source = written.find_where(step => step.id == id)
    else return "It relies on a step that has been deleted."
  if written[source].details.good_for is none {
    return "It relies on step {number(steps, source)}, which isn't a check."
  }

  if source < index { return none }
  "It relies on step {number(steps, source)}, which doesn't come before it."
}

fn with_check(steps: [Step], index: Int, check: Int) -> Text? {
  if may_use(steps, index, check) { none } else { "It relies on {out_of_reach(steps, check)}." }
}

fn may_use(steps: [Step], index: Int, source: Int) -> Bool {
  places.may_use(steps[index].undoes, source, steps[source].undoes)
}

fn out_of_reach(steps: [Step], source: Int) -> Text {
  why = if steps[source].undoes is none {
    "comes after the step that this undoes"
  } else {
    "is only for the rollback steps in its own list"
  }

  "step {number(steps, source)}, which {why}"
}

fn with_place(steps: [Step], index: Int) -> Text? {
  claim if result is none { runbook_rules.is_in_place(steps[index], steps[..index]) }

  undoes = steps[index].undoes
  is_in_order =
    steps[..index].all(it => it.undoes is not some(other) or (undoes is some(own) and own <= other))
  if not is_in_order { panic("a draft is saved in order") }
  main = try undoes
  if main >= index or steps[main].undoes is not none {
    panic("only a main step is given rollback steps")
  }

  if steps[main].is_check() {
    return "It undoes step {number(steps, main)}, but a check can't have rollback steps."
  }

  point = try steps[..=main].find_where(step => step.is_point_of_no_return)
  "It could never be used, since step {number(steps, point)} is a point of no return."
}

// Names that differ only in case would be told apart by a blank, but not by a tired operator.
fn with_fields(steps: [Step], index: Int) -> List<Text> {
  claim if result.is_empty() { has_new_names(steps, index) }

  earlier = steps[..index].flat_map(step => step.fields.map(field => unicode.name_key(field.name)))
  var taken = Set.of(earlier), found = List<Text>()

  prove every step in steps[..index] {
    every field in step.fields { earlier.has(unicode.name_key(field.name)) }
  }

  for done, field in steps[index].fields {
    invariant every name in earlier { taken.has(name) }
    invariant if found.is_empty() {
      every i in 0..done {
        not earlier.has(unicode.name_key(steps[index].fields[i].name))
      }
    }

    name = unicode.name_key(field.name)
    if taken.has(name) { found.push("There's already a value called “{field.name}”.") }
    taken.add(name)
  }

  found
}
