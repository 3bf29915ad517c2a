// What a published runbook has to be like, whichever mutation saves it.
//
// The rules about runs go by each step's lists of blanks and checks, and these make sure that the
// lists leave nothing out. They call nothing in procedure.stet or problems.stet on purpose.
import ../share/blanks
import ../share/blanks { Piece }
import ../share/writing { DraftStep }
import ./procedure { Step }

pub fn lists_its_blanks(step: Step) -> Bool {
  step.instruction.all(piece => is_listed(piece, step.blanks))
    and step.command.all(piece => is_listed(piece, step.blanks))
}

fn is_listed(piece: Piece, names: [Text]) -> Bool {
  if piece is :blank(name) { names.has(name) } else { true }
}

pub fn are_as_written(steps: [Step], written: [DraftStep]) -> Bool {
  claim result
    == (steps.size == written.size
      and every i in 0..steps.size { is_as_written(steps[i], written[i], written) })

  if steps.size != written.size { return false }
  for i, step in steps {
    if not is_as_written(step, written[i], written) { return false }
  }

  true
}

fn is_as_written(step: Step, draft: DraftStep, written: [DraftStep]) -> Bool {
  has_wording_of(step, draft)
    and step.good_for == draft.details.good_for
    and draft.details.relies_on.all(id => step.checks.any(check => written.get(check)?.id == id))
}

pub fn has_wording_of(step: Step, draft: DraftStep) -> Bool {
  step.instruction == blanks.parse(draft.details.instruction.trim())
    and step.command == blanks.parse(draft.details.command.trim())
}

// Whether each step needs only what earlier steps give, and lists every check behind that.
pub fn are_sound(steps: [Step]) -> Bool {
  claim result == (steps.size > 0 and every i, step in steps { follows_from(step, steps[..i]) })

  for index, step in steps {
    if not follows_from(step, steps[..index]) { return false }
  }

  not steps.is_empty()
}

// If two steps recorded one value, a plain step could overwrite what a check had found.
fn follows_from(step: Step, earlier: [Step]) -> Bool {
  step.blanks.all(name => is_filled_by(earlier, name, step.checks))
    and step.checks.all(index => is_earlier_check(earlier, index, step.checks))
    and step.fields.all(field => not earlier.any(other => has_field(other, field.name)))
}

fn is_filled_by(earlier: [Step], name: Str, listed: [Int]) -> Bool {
  earlier.find_where(step => has_field(step, name)) is some(source)
    and (earlier[source].good_for is none or listed.has(source))
}

fn is_earlier_check(earlier: [Step], index: Int, listed: [Int]) -> Bool {
  earlier.get(index) is some(check)
    and check.good_for is not none
    and check.checks.all(behind => listed.has(behind))
}

pub fn has_field(step: Step, name: Str) -> Bool { step.fields.any(field => field.name == name) }
