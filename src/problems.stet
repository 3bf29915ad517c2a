// What a lead has to put right before a draft can be published, or may want to.
import unicode
import ../share/blanks
import ../share/writing { DraftStep }
import ./procedure { Step }

// `steps` is what `written` compiles to.
pub fn first(written: [DraftStep], steps: [Step]) -> Text? {
  claim if result is none {
    steps.size > 0 and every i in 0..steps.size { has_no_problem(written, steps, i) }
  }

  if steps.is_empty() { return "Add a step first." }
  for index in 0..steps.size {
    if in_step(written, steps, index).first() is some(problem) {
      return "Step {index + 1} has a problem. {problem}"
    }
  }

  none
}

pub fn in_step(written: [DraftStep], steps: [Step], index: Int) -> List<Text> {
  claim if result.is_empty() { has_no_problem(written, steps, index) }

  steps[index].blanks.filter_map(name => with_blank(steps, index, name))
    + written[index].details.relies_on.filter_map(id => with_reliance(written, index, id))
    + with_fields(steps, index)
}

// The checks that no later step relies on, which may be for want of a tick. The last step isn't
// one, since a runbook may well end by checking its work.
pub fn loose_checks(steps: [Step]) -> List<Int> {
  List.filled_by(steps.size, index => index).filter(index => {
    later = steps[index + 1..]
    steps[index].is_check() and not later.is_empty() and not later.any(it => it.checks.has(index))
  })
}

spec fn has_no_problem(written: [DraftStep], steps: [Step], index: Int) -> Bool {
  ticks_earlier_checks(written, index)
    and has_new_names(steps, index)
    and every name in steps[index].blanks { steps[..index].any(step => step.records(name)) }
}

spec fn has_new_names(steps: [Step], index: Int) -> Bool {
  every field in steps[index].fields { not steps[..index].any(step => step.records(field.name)) }
}

spec fn ticks_earlier_checks(written: [DraftStep], index: Int) -> Bool {
  every id in written[index].details.relies_on {
    procedure.earlier_check(written, index, id) is not none
  }
}

fn with_blank(steps: [Step], index: Int, name: Str) -> Text? {
  if name.is_empty() {
    return "A blank has no name, or isn't closed with {blanks.closing}."
  }

  blank = blanks.written(name)
  source = steps.find_where(step => step.records(name)) else return "No step records {blank}."
  if source < index { return none }
  "{blank} isn't recorded until step {source + 1} is done."
}

fn with_reliance(written: [DraftStep], index: Int, id: Str) -> Text? {
  source = written.find_where(step => step.id == id)
    else return "It relies on a step that has been deleted."
  if written[source].details.good_for is none {
    return "It relies on step {source + 1}, which isn't a check."
  }

  if source < index { return none }
  "It relies on step {source + 1}, which doesn't come before it."
}

// Names that differ only in case would be told apart by a blank, but not by a tired operator.
fn with_fields(steps: [Step], index: Int) -> List<Text> {
  claim if result.is_empty() { has_new_names(steps, index) }

  earlier = steps[..index].flat_map(step => step.fields.map(field => unicode.name_key(field.name)))
  var taken = Set.of(earlier), found = List<Text>()

  prove every step in steps[..index] {
    every field in step.fields { earlier.has(unicode.name_key(field.name)) }
  }

  for done, field in steps[index].fields {
    invariant every name in earlier { taken.has(name) }
    invariant if found.is_empty() {
      every i in 0..done {
        not earlier.has(unicode.name_key(steps[index].fields[i].name))
      }
    }

    name = unicode.name_key(field.name)
    if taken.has(name) { found.push("There's already a value called “{field.name}”.") }
    taken.add(name)
  }

  found
}
