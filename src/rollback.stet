// Starting a run's rollback, and what its screen says. run.stet takes its steps like any others.
import calls
import ./run { Answer, Rollback, Run }
import ./run_rules

// What a rollback would do if it were started now with this answer. Steps are given by index.
pub data Plan {
  answer: Answer?,
  steps: List<Int>,
  // The covered steps, other than checks, that have no rollback steps.
  left_as_they_are: List<Int>,
  refusal: Text?,
}

// The holder has to answer for the next step just if it has been offered.
pub fn plans(run: Run) -> List<Plan> {
  if run.rollback is not none or run.ended_at() is not none { return [] }
  if run.offer is none { [plan(run, none)] } else { Answer.all.map(answer => plan(run, answer)) }
}

fn plan(run: Run, answer: Answer?) -> Plan {
  rollback = from_here(run, answer)
  indexes = List.filled_by(run.steps.size, index => index)
  Plan {
    answer,
    steps: indexes.filter(index => rollback.includes(run.steps[index])),
    left_as_they_are: indexes[..rollback.covered()].filter(index => {
      not run.steps[index].is_check() and not run.steps.any(step => step.undoes == index)
    }),
    refusal: refusal(run, rollback),
  }
}

pub fn start(edit run: Run, answer: Answer?) {
  claim succeeds == run_rules.may_roll_back(old run, answer)

  rollback = from_here(run, answer)
  if refusal(run, rollback) is some(why) { fail calls.invalid(why) }
  first = run.steps.find_where(step => rollback.includes(step)) else panic("that was refused")
  if first <= run.position { panic("a runbook's rollback steps come after its main ones") }
  run.rollback = rollback
  run.position = first
  run.offer = none
}

fn from_here(run: Run, answer: Answer?) -> Rollback {
  Rollback { stopped_at: run.position, answer, shown: run.offer?.shown else [] }
}

fn refusal(run: Run, rollback: Rollback) -> Text? {
  if run.rollback is not none { return "This run is already being rolled back." }
  if run.steps[..rollback.covered()].find_where(step => step.is_point_of_no_return) is some(point) {
    how = if point < run.position { "has been completed" } else { "may have been carried out" }
    return "{named(run, point)} is a point of no return and {how}, so this run can't be rolled back."
  }

  if run.offer is not none and rollback.answer is none {
    return "{named(run, run.position)} has been offered, so say whether it may have been carried out."
  }

  if run.offer is none and rollback.answer is not none {
    return "{named(run, run.position)} hasn't been offered, so there's nothing to say about it."
  }

  if run.steps.any(step => rollback.includes(step)) { return none }
  "There's nothing to roll back, since no step that it would cover has rollback steps."
}

fn named(run: Run, index: Int) -> Text { "Step {run.number_and_title(index)}," }
