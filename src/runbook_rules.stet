// What a published runbook has to be like, whichever mutation saves it.
//
// The rules about runs go by each step's lists of blanks and checks, and these make sure that the
// lists leave nothing out. They call nothing in procedure.stet or problems.stet on purpose.
import ../share/blanks
import ../share/blanks { Piece }
import ../share/writing { DraftStep }
import ./procedure { Step }

pub fn lists_its_blanks(step: Step) -> Bool {
  step.instruction.all(piece => is_listed(piece, step.blanks))
    and step.command.all(piece => is_listed(piece, step.blanks))
}

fn is_listed(piece: Piece, names: [Text]) -> Bool {
  if piece is :blank(name) { names.has(name) } else { true }
}

pub fn are_as_written(steps: [Step], written: [DraftStep]) -> Bool {
  claim result
    == (steps.size == written.size
      and every i in 0..steps.size { is_as_written(steps[i], written[i], written) })

  if steps.size != written.size { return false }
  for i, step in steps {
    if not is_as_written(step, written[i], written) { return false }
  }

  true
}

fn is_as_written(step: Step, draft: DraftStep, written: [DraftStep]) -> Bool {
  has_wording_of(step, draft)
    and step.good_for == draft.details.good_for
    and draft.details.relies_on.all(id => step.checks.any(check => written.get(check)?.id == id))
}

pub fn has_wording_of(step: Step, draft: DraftStep) -> Bool {
  step.instruction == blanks.parse(draft.details.instruction.trim())
    and step.command == blanks.parse(draft.details.command.trim())
}
