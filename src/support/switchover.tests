// A short runbook with rollback steps and a point of no return. No name here is also in
// failover.tests.
import ../../share/recording { Typed }
import ../../share/writing { DraftField, DraftStep }
import ../rollback
import ../run { Answer, Run }
import ./clock { minute }
import ./drafting { draft_step, steps_of }
import ./failover { run_at }

// Its steps, by index.
pub const pick = 0
pub const verify = 1
pub const freeze = 2
pub const measure = 3
pub const switch = 4
pub const drop = 5
pub const finish = 6
pub const reach = 7
pub const restore = 8
pub const unfreeze = 9

pub fn switchover() -> List<DraftStep> {
  var written: List<DraftStep> = [
    draft_step("Pick", records: ["Old", "New"]),
    draft_step(
      "Verify",
      instruction: `Find a backup of {{Old}}.`,
      records: ["Backup ID"],
      good_for: 30,
    ),
    draft_step("Freeze", instruction: `Freeze {{Old}}.`),
    draft_step("Measure", instruction: `Measure {{New}}.`, good_for: 5),
    draft_step(
      "Switch",
      instruction: `Switch to {{New}} from {{Backup ID}}.`,
      records: ["Timeline"],
      relies_on: ["Measure"],
    ),
    draft_step("Drop", instruction: `Drop {{Old}}.`),
    draft_step("Finish"),
    draft_step("Reach", instruction: `Reach {{Old}}.`, good_for: 10, undoes: "Switch"),
    draft_step(
      "Restore",
      instruction: `Restore {{Backup ID}} to {{Timeline}}.`,
      relies_on: ["Reach"],
      undoes: "Switch",
    ),
    draft_step("Unfreeze", instruction: `Unfreeze {{Old}}.`, undoes: "Freeze"),
  ]

  written[drop].details.is_point_of_no_return = true
  written
}

// What's typed at each step. The later ones record nothing.
pub fn switchover_answers(index: Int) -> List<Typed> {
  answers: List<List<Typed>> = [["db-1", "db-2"], ["bk-7"], [], [], ["12"]]
  answers.get(index) else []
}

// Ann holds this run of `switchover`, and did all of its first steps at minute 0.
pub fn switchover_at(position: Int) -> Run {
  var run = Run { ..run_at(0), steps: steps_of(switchover()) }
  for index in 0..position {
    run.complete(index, switchover_answers(index), "ann", minute(0))
  }

  run.note_offer("ann", minute(0))
  run
}

pub fn rolling_back(position: Int, answer: Answer?) -> Run {
  var run = switchover_at(position)
  rollback.start(edit run, answer)
  run
}

// Each of these edits stops `switchover` from being published.
pub fn spoiled(way: Int) -> (List<DraftStep>, Text) {
  var written = switchover()
  unusable = "has a problem. It could never be used, since step"
  found = DraftField { id: 0, name: "Route" }
  from_reach = `has a problem. {{Route}} is recorded by step 5.1, which is only for the rollback steps in its own list.`
  problem: Text = match way {
    0 => {
      written[unfreeze].details.command = `{{Timeline}}`
      `Step 3.1 has a problem. {{Timeline}} is recorded by step 5, which comes after the step that this undoes.`
    }
    1 => {
      written[pick].details.is_point_of_no_return = true
      "Step 5.1 {unusable} 1 is a point of no return."
    }
    2 => {
      written[switch].details.is_point_of_no_return = true
      "Step 5.1 {unusable} 5 is a point of no return."
    }
    3 => {
      written[freeze].details.good_for = 5
      "Step 3.1 has a problem. It undoes step 3, but a check can't have rollback steps."
    }
    4 => {
      written.insert(reach, draft_step("Reopen", undoes: "Finish"))
      "Step 7.1 {unusable} 6 is a point of no return."
    }
    5 | 6 => {
      written[reach].details.fields.push(found)
      written[if way == 5 { unfreeze } else { finish }].details.command = `{{Route}}`
      "Step {if way == 5 { "3.1" } else { "7" }} {from_reach}"
    }
    7 => {
      written[reach].details.fields.push(DraftField { id: 0, name: "Old" })
      "Step 5.1 has a problem. There's already a value called “Old”."
    }
    8 => {
      written[unfreeze].details.relies_on = ["Measure"]
      "Step 3.1 has a problem. It relies on step 4, which comes after the step that this undoes."
    }
    9 => {
      written[unfreeze].details.relies_on = ["Reach"]
      "Step 3.1 has a problem. It relies on step 5.1, which is only for the rollback steps in its own list."
    }
    else => {
      written.swap(reach, restore)
      "Step 5.1 has a problem. It relies on step 5.2, which doesn't come before it."
    }
  }

  (written, problem)
}
