import ./support/drafting { draft_step, steps_of }
import ./support/switchover { finish, freeze, reach, restore, switch, switchover, unfreeze, verify }

test "a step relies on ticked checks, on those whose values it uses, and on the checks behind them" {
  steps = steps_of([
    draft_step("host", records: ["Host"]),
    draft_step("backup", records: ["Backup"], good_for: 30),
    draft_step("load", good_for: 5),
    draft_step("restore", instruction: `Restore {{Backup}} on {{Host}}`, good_for: 60),
    draft_step("plain", records: ["Job"], relies_on: ["load"]),
    draft_step("after plain", instruction: `Watch {{Job}}`),
    draft_step("go", relies_on: ["restore", "load"]),
  ])

  expect steps.map(step => copy step.checks) == [[], [], [], [1], [2], [], [1, 2, 3]]
}

test "a blank counts once, whether it's in the instruction or the command" {
  var written = draft_step("a", instruction: `{{Host}} and {{Host}}`)
  written.details.command = `ssh {{Host}} -p {{Port}}`
  expect steps_of([written])[0].blanks == ["Host", "Port"]
}

test "a check's value can't be left for later" {
  var written = draft_step("a", records: ["Lag"], good_for: each(none, some(5)))
  written.details.fields[0].can_wait = true
  expect steps_of([written])[0].fields[0].can_wait == (written.details.good_for is none)
}

test "a rollback step is numbered after the step that it undoes, and has checks like any other" {
  steps = steps_of(switchover())
  expect steps[finish..].map(step => step.undoes)
    == [none, some(switch), some(switch), some(freeze)]
  expect [finish, reach, restore, unfreeze].map(it => number(steps, it))
    == ["7", "5.1", "5.2", "3.1"]
  expect steps[restore].checks == [verify, reach]
}
