import ../share/writing { Heading }
import ./procedure
import ./support/drafting { draft_step, steps_of }
import ./support/switchover { finish, reach, restore, spoiled, switch, switchover, unfreeze }

fn all_problems(written: [DraftStep]) -> List<Text> {
  steps = procedure.compile(Heading { title: "Test" }, written).steps
  List.filled_by(steps.size, index => in_step(written, steps, index)).flat_map(found => copy found)
}

test "a blank needs an earlier step that records it" {
  (source, user) = (draft_step("a", records: ["Host"]), draft_step("b", instruction: `{{Host}}`))
  expect all_problems([source, user]).is_empty()
  expect all_problems([user]) == [`No step records {{Host}}.`]
  expect all_problems([user, source]) == [`{{Host}} isn't recorded until step 2 is done.`]
  expect all_problems([draft_step("a", instruction: `{{Host}}`, records: ["Host"])])
    == [`{{Host}} isn't recorded until step 1 is done.`]
  expect all_problems([source, draft_step("b", instruction: `{{Host}`)])
    == [`A blank has no name, or isn't closed with }}.`]
}

test "a step can rely only on an earlier check" {
  (check, user) = (draft_step("a", good_for: 5), draft_step("b", relies_on: ["a"]))
  expect all_problems([check, user]).is_empty()
  expect all_problems([user]) == ["It relies on a step that has been deleted."]
  expect all_problems([draft_step("a"), user]) == ["It relies on step 1, which isn't a check."]
  expect all_problems([user, check]) == ["It relies on step 2, which doesn't come before it."]
  expect all_problems([draft_step("a", good_for: 5, relies_on: ["a"])])
    == ["It relies on step 1, which doesn't come before it."]
}

test "no two values share a name, in one step or in two" {
  clash: List<Text> = ["There's already a value called “host”."]
  expect all_problems([draft_step("a", records: ["Host", "host "])]) == clash
  expect all_problems([draft_step("a", records: ["Host"]), draft_step("b", records: ["host"])])
    == clash
}

test "a rollback step needs a step that can be undone, and uses only what's sure to be done" {
  expect all_problems(switchover()).is_empty() and runbook_rules.are_sound(steps_of(switchover()))
  (written, problem) = spoiled(each(0..11))
  expect first(written, steps_of(written)) == problem
}

test "the last check in a list isn't named as one that nothing relies on, but the others are" {
  var written = switchover()
  expect loose_checks(steps_of(written)).is_empty()
  for index in [finish, restore, unfreeze] { written[index].details.good_for = 5 }
  expect loose_checks(steps_of(written)).is_empty()
  written[restore].details.relies_on.clear()
  written[switch].details.instruction = "Switch."  // Only Restore relies on the backup now.
  expect loose_checks(steps_of(written)) == [reach]
}

data Sketch { records: Bool, is_check: Bool, uses: u8?, relies_on: u8? }

// Each reference is to an earlier step or to the step itself, so that many drafts have no problem.
test "a draft that shows no problem can be published" (sketches: List<Sketch>) {
  var written = List<DraftStep>()
  for sketch in sketches {
    index = written.size
    name: Text = "v{index}"
    written.push(
      draft_step(
        "{index}",
        instruction: sketch.uses.map(n => blanks.written("v{Int(n) % (index + 1)}")) else "Go.",
        records: if sketch.records { [name[..]] } else { [] },
        good_for: if sketch.is_check { 5 } else { none },
        relies_on: if sketch.relies_on is some(n) { ["{Int(n) % (index + 1)}"] } else { [] },
      )
    )

    compiled = procedure.compile(Heading { title: "Test" }, written)
    if first(written, compiled.steps) is none {
      expect runbook_rules.are_sound(compiled.steps)
    } else {
      _ = written.pop()
    }
  }
}
