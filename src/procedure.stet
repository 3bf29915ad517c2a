// A runbook in the form that's published and run. Steps refer to each other by position here.
import ../share/blanks
import ../share/blanks { Piece }
import ../share/places
import ../share/writing { DraftStep, Heading, Minutes }
import ./runbook_rules

pub data Field { name: Text, can_wait: Bool }

pub data Step {
  title: Text,
  instruction: List<Piece>,
  command: List<Piece>,
  fields: List<Field>,
  good_for: Minutes?,  // Only a check has this.
  blanks: List<Text>,  // The names in its instruction and its command, each once.
  checks: List<Int>,   // Every check that it relies on, even through a value or another check.
  is_point_of_no_return: Bool = false,
  undoes: Int? = none,  // Only a rollback step has this (places.stet).
}

pub data Procedure { heading: Heading, steps: List<Step> }

pub fn Step.is_check(self) -> Bool { @good_for is not none }
pub fn Step.records(self, name: Str) -> Bool { @fields.any(field => field.name == name) }

pub fn number(steps: [Step], index: Int) -> Text { places.number(index, it => steps[it].undoes) }

// This accepts any draft, so that the editor can show one that still has problems.
pub fn compile(heading: Heading, written: [DraftStep]) -> Procedure {
  claim result.steps.size == written.size
  claim every i in 0..written.size { result.steps[i].is_compiled_from(written, i) }
  claim every i, step in result.steps { step.has_checks_behind(result.steps, i) }

  var steps = List<Step>()
  for index, draft in written {
    invariant steps.size == index
    invariant every i in 0..index { steps[i].is_compiled_from(written, i) }
    invariant every i in 0..index { steps[i].has_checks_behind(steps, i) }

    var step = read_step(draft)
    ticked = draft.details.relies_on.filter_map(id => written.find_where(other => other.id == id))
    step.checks = checks_behind(step.blanks, ticked, steps)
    step.undoes = undone_by(draft, written)
    steps.push(step)
  }

  Procedure { heading, steps }
}

fn undone_by(draft: DraftStep, written: [DraftStep]) -> Int? {
  id = try draft.undoes
  written.find_where(other => other.id == id) else panic("a rollback step is deleted with its step")
}

spec fn Step.is_compiled_from(self, written: [DraftStep], index: Int) -> Bool {
  @is_read_from(written[index])
    and runbook_rules.has_place_of(self, written[index], written)
    and every id in written[index].details.relies_on {
      if earlier_check(written, index, id) is some(check) { @checks.has(check) }
    }
}

spec fn Step.is_read_from(self, draft: DraftStep) -> Bool {
  runbook_rules.has_wording_of(self, draft)
    and runbook_rules.asks_for_values_of(self, draft)
    and runbook_rules.lists_its_blanks(self)
    and @good_for == draft.details.good_for
    and @is_point_of_no_return == draft.details.is_point_of_no_return
}

spec fn Step.has_checks_behind(self, steps: [Step], index: Int) -> Bool {
  are_complete(@checks, steps, index) and every i in 0..index {
    if steps[i].is_check() and @blanks.any(name => steps[i].records(name)) { @checks.has(i) }
  }
}

// Each is a check that comes before `index`, and brings along the checks that it relies on.
spec fn are_complete(checks: [Int], steps: [Step], index: Int) -> Bool {
  every check in checks {
    0 <= check < index
      and steps[check].is_check()
      and every behind in steps[check].checks { checks.has(behind) }
  }
}

// Where the step with this id is, if it's a check that comes before `index`.
pub spec fn earlier_check(written: [DraftStep], index: Int, id: Str) -> Int? {
  found = try written.find_where(other => other.id == id)
  if found < index and written[found].details.good_for is not none { found } else { none }
}

fn read_step(draft: DraftStep) -> Step {
  claim result.is_read_from(draft)

  details = draft.details
  (instruction, command) =
    (blanks.parse(details.instruction.trim()), blanks.parse(details.command.trim()))
  Step {
    title: details.title.trim(),
    blanks: distinct(blanks.names(instruction) + blanks.names(command)),
    instruction,
    command,
    fields: details.fields.map(field => Field {
      name: field.name.trim(),
      can_wait: field.can_wait and details.good_for is none,
    }),
    good_for: details.good_for,
    checks: [],
    is_point_of_no_return: details.is_point_of_no_return,
  }
}

fn checks_behind(used_names: [Text], ticked: [Int], earlier: [Step]) -> List<Int> {
  proved require every i, step in earlier { are_complete(step.checks, earlier, i) }
  claim are_complete(result, earlier, earlier.size)
  claim every i, step in earlier {
    if step.is_check() and (ticked.has(i) or used_names.any(name => step.records(name))) {
      result.has(i)
    }
  }

  var checks = List<Int>()
  for index, step in earlier {
    if step.is_check() and (ticked.has(index) or used_names.any(name => step.records(name))) {
      checks.extend(step.checks)
      checks.push(index)
    }
  }

  distinct(checks.sorted())
}

fn distinct<T: Equal + Copy + Owned>(items: [T]) -> List<T> {
  claim every item in items { result.has(item) }
  claim every item in result { items.has(item) }

  var kept = List<T>()
  for item in items {
    if not kept.has(item) { kept.push(item) }
  }

  kept
}
