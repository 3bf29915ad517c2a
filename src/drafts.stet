// Writing a runbook. Only leads see a draft.
import calls { Edit, Seen }
import server/backend { Tx, User }
import server/private_rows { Private }
import ../share/writing { DraftStep, Heading, StepDetails, max_fields, max_steps }
import ./access
import ./example
import ./problems
import ./procedure { Step }
import ./state { Draft, State }

// `preview` is the step as it would be published.
pub data ReviewedStep { written: DraftStep, preview: Step, problems: List<Text> }
pub data ReviewedDraft { heading: Heading, steps: List<ReviewedStep>, loose_checks: List<Int> }

// A step, and the rollback steps that would go with it.
pub data Deletion { step: DraftStep, rollback: List<DraftStep> }

export query review(user: User, db: State, id: Text) -> ReviewedDraft {
  draft = access.draft(db, user, id)
  compiled = procedure.compile(draft.heading, draft.steps)
  steps = List.filled_by(draft.steps.size, index => ReviewedStep {
    written: draft.steps[index],
    preview: compiled.steps[index],
    problems: problems.in_step(draft.steps, compiled.steps, index),
  })

  ReviewedDraft {
    heading: draft.heading,
    steps,
    loose_checks: problems.loose_checks(compiled.steps),
  }
}

export mutation create(user: User, edit db: State, edit tx: Tx, heading: Heading) -> Text {
  add(user, edit db, edit tx, Draft { heading })
}

export mutation create_example(user: User, edit db: State, edit tx: Tx) -> Text {
  add(user, edit db, edit tx, example.failover())
}

export mutation set_heading(
  user: User,
  edit db: State,
  id: Text,
  change: Edit<Heading>,
) -> Heading {
  var draft = access.draft(db, user, id)
  draft.heading = change.over(draft.heading)
  save(edit db, id, draft)
  draft.heading
}

export mutation add_step(user: User, edit db: State, edit tx: Tx, id: Text, details: StepDetails) {
  var draft = access.draft(db, user, id)
  push_step(edit draft, DraftStep { id: tx.new_id(), details })
  save(edit db, id, draft)
}

// The new step goes last in the list of the main step `step_id`.
export mutation add_rollback_step(
  user: User,
  edit db: State,
  edit tx: Tx,
  id: Text,
  step_id: Text,
  details: StepDetails,
) {
  var draft = access.draft(db, user, id)
  main = draft.steps[position_of(draft, step_id)]
  if main.undoes is not none or main.details.good_for is not none {
    fail calls.invalid("Only a main step that isn't a check can have rollback steps.")
  }

  push_step(edit draft, DraftStep { id: tx.new_id(), details, undoes: step_id })
  save(edit db, id, draft)
}

export mutation update_step(
  user: User,
  edit db: State,
  id: Text,
  step_id: Text,
  change: Edit<StepDetails>,
) -> StepDetails {
  var draft = access.draft(db, user, id)
  index = position_of(draft, step_id)
  details = change.over(draft.steps[index].details)
  draft.steps[index].details = details
  check_step(draft.steps[index])
  save(edit db, id, draft)
  details
}

// Steps that relied on this one still say so, which stops the draft from being published. That way
// no step loses a check unless a lead unticks it.
export mutation delete_step(user: User, edit db: State, id: Text, seen: Seen<Deletion>) {
  var draft = access.draft(db, user, id)
  step = draft.steps.remove(position_of(draft, seen.value.step.id))
  seen.check_unchanged(Deletion { step, rollback: draft.steps.filter(it => it.undoes == step.id) })
  draft.steps.retain(it => it.undoes != step.id)
  save(edit db, id, draft)
}

// With no `before`, the step goes last among the main steps, or in its list of rollback steps.
export mutation move_step(user: User, edit db: State, id: Text, step_id: Text, before: Text?) {
  var draft = access.draft(db, user, id)
  if before == step_id { return }
  step = draft.steps.remove(position_of(draft, step_id))
  place = if before is some(next_id) { position_of(draft, next_id) } else { draft.steps.size }
  if draft.steps.get(place) is some(next) and next.undoes != step.undoes {
    fail calls.invalid("A step can only be moved within its own list.")
  }

  draft.steps.insert(place, step)
  save(edit db, id, draft)
}

fn add(user: User, edit db: State, edit tx: Tx, take draft: Draft) -> Text {
  access.check_may_write(user)
  id = tx.new_id()
  save(edit db, id, draft)
  id
}

fn push_step(edit draft: Draft, take step: DraftStep) {
  if draft.steps.size >= max_steps {
    fail calls.invalid("A runbook can have up to {max_steps} steps.")
  }

  check_step(step)
  draft.steps.push(step)
}

// This keeps the steps in the order that places.stet describes, whichever of them has moved.
fn save(edit db: State, id: Str, take draft: Draft) {
  var steps = draft.steps.filter(step => step.undoes is none)
  for main in steps.reversed() {
    steps.append(draft.steps.filter(step => step.undoes == main.id))
  }

  draft.steps = steps
  db.drafts.put(id, Private(state.leads, draft))
}

fn position_of(draft: Draft, step_id: Str) -> Int {
  draft.steps.find_where(step => step.id == step_id)
    else fail calls.not_found("Someone has deleted that step.")
}

fn check_step(step: DraftStep) {
  details = step.details
  if details.instruction.is_blank() { fail calls.invalid("Say what to do.", field: "instruction") }

  if details.is_point_of_no_return and details.good_for is not none {
    fail calls.invalid("A check can't be a point of no return.")
  }

  if details.is_point_of_no_return and step.undoes is not none {
    fail calls.invalid("A rollback step can't be a point of no return.")
  }

  if details.fields.size > max_fields {
    fail calls.invalid("A step can record up to {max_fields} values.")
  }

  if details.relies_on.size > max_steps {
    fail calls.invalid("A step can rely on up to {max_steps} checks.")
  }
}
