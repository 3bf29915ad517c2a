// Who may write a draft, and what may be published, whichever mutation saves it. `State.rules`
// applies these.
//
// The rules about runs go by each step's lists of blanks and checks, and these make sure that the
// lists leave nothing out. They call nothing in procedure.stet or problems.stet on purpose.
import server/private_rows { Reader }
import server/saved_state { Tx }
import ../share/blanks
import ../share/blanks { Piece }
import ../share/writing { DraftStep }
import ./procedure { Step }
import ./roles { Role }
import ./state { State, leads }

pub fn keep(before: State, after: State, draft_reader: Reader, edit tx: Tx) {
  is_lead = tx.role >= Role.lead.rank()
  is_unwritten = after.drafts.all_changes(before.drafts, (_, _, _) => false)
    and after.runbooks.all_changes(before.runbooks, (_, _, _) => false)
  kept_authors = tx.keeps_rule("only a lead can change a runbook", is_unwritten or is_lead)
  proved require kept_authors

  are_for_leads =
    after.drafts.all_new_values(before.drafts, row => copy row.owner, owner => owner == leads)
  kept_drafts = tx.keeps_rule("a draft is saved for leads alone", are_for_leads)
  proved require kept_drafts

  is_numbered = after.runbooks.all_changes(before.runbooks, (_, old_row, new_row) => {
    was = old_row else return true
    runbook = new_row else return false
    runbook.version > was.version
      or (runbook.version == was.version
        and runbook.procedure == was.procedure
        and runbook.source == was.source)
  })

  kept_versions = tx.keeps_rule("a published version is only replaced by a later one", is_numbered)
  proved require kept_versions

  is_as_written = after.runbooks.all_changes(before.runbooks, (id, old_row, new_row) => {
    runbook = new_row else return true
    steps = runbook.procedure.steps
    old_row?.version == runbook.version
      or (before.drafts.get(id)?.read(draft_reader) == runbook.source
        and are_as_written(steps, runbook.source.steps)
        and steps.all(lists_its_blanks))
  })

  kept_needs =
    tx.keeps_rule("a step is published with all its blanks, checks and values", is_as_written)
  proved require kept_needs

  is_sound = after.runbooks.all_new_values(
    before.runbooks,
    it => copy it.procedure.steps,
    steps => are_sound(steps),
  )
  kept_sound = tx.keeps_rule("a published step needs only what comes before it", is_sound)
  proved require kept_sound
}

pub fn lists_its_blanks(step: Step) -> Bool {
  step.instruction.all(piece => is_listed(piece, step.blanks))
    and step.command.all(piece => is_listed(piece, step.blanks))
}

fn is_listed(piece: Piece, names: [Text]) -> Bool {
  if piece is :blank(name) { names.has(name) } else { true }
}

fn are_as_written(steps: [Step], written: [DraftStep]) -> Bool {
  claim result
    == (steps.size == written.size
      and every i in 0..steps.size { is_as_written(steps[i], written[i], written) })

  if steps.size != written.size { return false }
  for i, step in steps {
    if not is_as_written(step, written[i], written) { return false }
  }

  true
}

fn is_as_written(step: Step, draft: DraftStep, written: [DraftStep]) -> Bool {
  has_wording_of(step, draft)
    and asks_for_values_of(step, draft)
    and has_place_of(step, draft, written)
    and step.good_for == draft.details.good_for
    and step.is_point_of_no_return == draft.details.is_point_of_no_return
    and draft.details.relies_on.all(id => step.checks.any(check => written.get(check)?.id == id))
}

pub fn has_wording_of(step: Step, draft: DraftStep) -> Bool {
  step.instruction == blanks.parse(draft.details.instruction.trim())
    and step.command == blanks.parse(draft.details.command.trim())
}

pub fn has_place_of(step: Step, draft: DraftStep, written: [DraftStep]) -> Bool {
  main = step.undoes else return draft.undoes is none
  written.get(main) is some(undone) and draft.undoes == undone.id
}

// If a check's value could wait, a repeat could pass off the old one as fresh.
pub fn asks_for_values_of(step: Step, draft: DraftStep) -> Bool {
  draft.details.fields.all(written => {
    can_wait = written.can_wait and step.good_for is none
    step.fields.any(field => field.name == written.name.trim() and field.can_wait == can_wait)
  })
}

// Whether each step needs only what earlier steps give, and lists every check behind that.
pub fn are_sound(steps: [Step]) -> Bool {
  claim result == (steps.size > 0 and every i, step in steps { follows_from(step, steps[..i]) })

  for index, step in steps {
    if not follows_from(step, steps[..index]) { return false }
  }

  not steps.is_empty()
}

// If two steps recorded one value, a plain step could overwrite what a check had found.
fn follows_from(step: Step, earlier: [Step]) -> Bool {
  is_in_place(step, earlier)
    and step.blanks.all(name => is_filled_by(earlier, name, step))
    and step.checks.all(index => is_earlier_check(earlier, index, step.checks))
    and step.checks.all(index => is_done_before(step, earlier, index))
    and step.fields.all(field => not earlier.any(other => has_field(other, field.name)))
}

// A run takes its steps by their indexes, so the main ones come first, and then the lists of
// rollback steps, from the last main step's back to the first's.
pub fn is_in_place(step: Step, earlier: [Step]) -> Bool {
  main = step.undoes else return earlier.all(other => other.undoes is none)
  earlier.get(main) is some(undone)
    and undone.undoes is none
    and undone.good_for is none
    and not earlier[..=main].any(other => other.is_point_of_no_return)
    and earlier.all(other => (other.undoes else main) >= main)
}

// Whether every run that comes to this step has been through the earlier one.
fn is_done_before(step: Step, earlier: [Step], index: Int) -> Bool {
  source = earlier.get(index) else return false
  source.undoes == step.undoes
    or (source.undoes is none and step.undoes is some(main) and index <= main)
}

fn is_filled_by(earlier: [Step], name: Str, user: Step) -> Bool {
  earlier.find_where(step => has_field(step, name)) is some(source)
    and is_done_before(user, earlier, source)
    and (earlier[source].good_for is none or user.checks.has(source))
}

fn is_earlier_check(earlier: [Step], index: Int, listed: [Int]) -> Bool {
  earlier.get(index) is some(check)
    and check.good_for is not none
    and check.checks.all(behind => listed.has(behind))
}

pub fn has_field(step: Step, name: Str) -> Bool { step.fields.any(field => field.name == name) }
