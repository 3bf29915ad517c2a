import ./support/drafting { draft_step, steps_of }

// The steps of `switchover`, by index.
pub const hosts = 0
pub const backup = 1
pub const freeze = 2
pub const lag = 3
pub const switch = 4
pub const drop = 5
pub const close = 6
pub const reach = 7
pub const restore = 8
pub const unfreeze = 9

// A runbook with rollback steps and a point of no return.
pub fn switchover() -> List<DraftStep> {
  var written: List<DraftStep> = [
    draft_step("Hosts", records: ["Old", "New"]),
    draft_step(
      "Backup",
      instruction: `Find a backup of {{Old}}.`,
      records: ["Backup ID"],
      good_for: 30,
    ),
    draft_step("Freeze", instruction: `Freeze {{Old}}.`),
    draft_step("Lag", instruction: `Measure {{New}}.`, good_for: 5),
    draft_step(
      "Switch",
      instruction: `Switch to {{New}} from {{Backup ID}}.`,
      records: ["Timeline"],
      relies_on: ["Lag"],
    ),
    draft_step("Drop", instruction: `Drop {{Old}}.`),
    draft_step("Close"),
    draft_step("Reach", instruction: `Reach {{Old}}.`, good_for: 10, undoes: "Switch"),
    draft_step(
      "Restore",
      instruction: `Restore {{Backup ID}} to {{Timeline}}.`,
      relies_on: ["Reach"],
      undoes: "Switch",
    ),
    draft_step("Unfreeze", instruction: `Unfreeze {{Old}}.`, undoes: "Freeze"),
  ]

  written[drop].details.is_point_of_no_return = true
  written
}

test "a step relies on ticked checks, on those whose values it uses, and on the checks behind them" {
  steps = steps_of([
    draft_step("host", records: ["Host"]),
    draft_step("backup", records: ["Backup"], good_for: 30),
    draft_step("load", good_for: 5),
    draft_step("restore", instruction: `Restore {{Backup}} on {{Host}}`, good_for: 60),
    draft_step("plain", records: ["Job"], relies_on: ["load"]),
    draft_step("after plain", instruction: `Watch {{Job}}`),
    draft_step("go", relies_on: ["restore", "load"]),
  ])

  expect steps.map(step => copy step.checks) == [[], [], [], [1], [2], [], [1, 2, 3]]
}

test "a blank counts once, whether it's in the instruction or the command" {
  var written = draft_step("a", instruction: `{{Host}} and {{Host}}`)
  written.details.command = `ssh {{Host}} -p {{Port}}`
  expect steps_of([written])[0].blanks == ["Host", "Port"]
}

test "a check's value can't be left for later" {
  var written = draft_step("a", records: ["Lag"], good_for: each(none, some(5)))
  written.details.fields[0].can_wait = true
  expect steps_of([written])[0].fields[0].can_wait == (written.details.good_for is none)
}

test "a rollback step is numbered after the step that it undoes, and has checks like any other" {
  steps = steps_of(switchover())
  expect steps[close..].map(step => step.undoes) == [none, some(switch), some(switch), some(freeze)]
  expect [close, reach, restore, unfreeze].map(it => number(steps, it))
    == ["7", "5.1", "5.2", "3.1"]
  expect steps[restore].checks == [backup, reach]
}
