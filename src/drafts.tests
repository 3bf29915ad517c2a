import random
import test_tabs { css }
import server/scenarios { TestClient }
import ../share/blanks
import ../share/writing { DraftField }
import ./main { play }
import ./runbooks
import ./support/accounts { invited }
import ./support/drafting { draft_of, seen_step, written_step }
import ./support/screen { pass_check }

with scenarios

test "a lead starts a draft, which an operator neither sees nor could start" with test_tabs {
  play(() => {
    (lea, ann) = (invited("lea", :lead).0, invited("ann").0)
    tab = lea.open_tab("/runbooks")
    tab.click("New runbook")
    tab.type("Title", "Rotate the keys")
    tab.click("Create draft")
    expect tab.texts(css("h1")) == ["Rotate the keys"]
    tab.click("Runbooks")
    expect tab.texts(css(".row-link")) == ["Rotate the keys"]

    screen = ann.open_tab("/runbooks").screen()
    expect not screen.contains("Rotate the keys") and not screen.contains("New runbook")
    expect ann.send(Server.drafts.create(Heading { title: "Mine" })) fails e
      and e.message == "Only a lead can write runbooks."
  })
}

fn step_ids(lead: TestClient, id: Str) -> Text {
  main_steps = lead.send(Server.drafts.review(id)).steps.filter(step => step.written.undoes is none)
  main_steps.map(step => copy step.written.id).join(" ")
}

test "a step moves up, down and to the end" {
  play(() => {
    lea = invited("lea", :lead).0
    id = lea.send(Server.drafts.create_example())
    lea.send(Server.drafts.move_step(id, "lag", "backup"))
    expect step_ids(lea, id) == "hosts lag backup promote repoint close"
    lea.send(Server.drafts.move_step(id, "lag", "repoint"))
    expect step_ids(lea, id) == "hosts backup promote lag repoint close"
    lea.send(Server.drafts.move_step(id, "hosts", none))
    expect step_ids(lea, id) == "backup promote lag repoint close hosts"
  })
}

test "deleting a check doesn't quietly free the steps that relied on it" {
  play(() => {
    lea = invited("lea", :lead).0
    id = lea.send(Server.drafts.create_example())
    expect lea.send(Server.drafts.review(id)).steps.all(step => step.problems.is_empty())
    lea.send(Server.drafts.delete_step(id, seen_step(lea, id, 2)))
    expect lea.send(Server.drafts.review(id)).steps[2].problems
      == ["It relies on a step that has been deleted."]
  })
}

test "a lead can't overwrite or delete a step that another has just changed" {
  play(() => {
    (lea, lou) = (invited("lea", :lead).0, invited("lou", :lead).0)
    id = lea.send(Server.drafts.create_example())
    (seen, to_delete) = (written_step(lea, id, 0), seen_step(lea, id, 0))
    lous = Edit.of(seen.details, StepDetails { ..seen.details, title: "Lou's" })
    leas = Edit.of(seen.details, StepDetails { ..seen.details, title: "Lea's" })
    _ = lou.send(Server.drafts.update_step(id, seen.id, lous))
    expect lea.send(Server.drafts.update_step(id, seen.id, leas)) fails e
      and e.code == "changed_elsewhere"
    expect lea.send(Server.drafts.delete_step(id, to_delete)) fails e
      and e.code == "changed_elsewhere"
    expect written_step(lea, id, 0).details.title == "Lou's"
  })
}

test "a runbook has up to 100 steps, and a step has an instruction and up to 10 values" {
  play(() => {
    lea = invited("lea", :lead).0
    id = lea.send(Server.drafts.create(Heading { title: "Long" }))
    plain = StepDetails { title: "Step", instruction: "Do it." }
    crowded = StepDetails {
      ..plain,
      fields: List.filled_by(11, i => DraftField { id: i, name: "v{i}" }),
    }

    expect lea.send(Server.drafts.add_step(id, crowded)) fails e
      and e.message == "A step can record up to 10 values."
    expect lea.send(Server.drafts.add_step(id, StepDetails { ..plain, instruction: " " })) fails e
      and e.message == "Say what to do."
    for _ in 0..100 { lea.send(Server.drafts.add_step(id, plain)) }
    expect lea.send(Server.drafts.add_step(id, plain)) fails e
      and e.message == "A runbook can have up to 100 steps."
  })
}

test "a draft shows what each step needs, and what a move or a deletion has broken" with test_tabs {
  play(() => {
    lea = invited("lea", :lead).0
    tab = lea.open_tab("/runbooks/{lea.send(Server.drafts.create_example())}/draft")
    expect tab.texts(css(".facts dd")) == [
      "Primary, Replica, Ticket (can wait)",
      "Backup ID",
      "Lag",
      "2. Confirm the backup, 3. Check replication lag",
      "Timeline",
      "4.1. Check the old primary",
      "4.3. Check that no write would be lost",
      "5.1. Check that the pool can reach the old primary",
    ]

    tab.press_in("Move Promote the replica", "space")
    tab.press("up")
    tab.press("space")
    expect tab.texts(css(".alert.danger")) == ["It relies on step 4, which doesn't come before it."]

    tab.click("Delete Promote the replica")
    tab.click("Delete")
    expect tab.texts(css(".alert.danger")) == [`No step records {{Timeline}}.`]

    tab.click("Edit title")
    tab.type("Title", "Half a failover")
    tab.click("Save")
    expect tab.texts(css("h1")) == ["Half a failover"]
  })
}

test "a lead adds a check with blanks, a value and a check that it relies on" with test_tabs {
  play(() => {
    lea = invited("lea", :lead).0
    id = lea.send(Server.drafts.create_example())
    tab = lea.open_tab("/runbooks/{id}/draft")
    tab.click("Add a step")
    tab.type("Title", "Watch the errors")
    tab.type("Instruction", `Open the graph of {{rep`)
    tab.press_in("Instruction", "enter")
    tab.type("Command to copy", `errors --since={{`)
    tab.click(css("[role=option]", text: "Timeline"))
    tab.click("Add a value")
    tab.type("Name of value 1", "Error rate")
    tab.click("3. Check replication lag")
    tab.type("Minutes that it stays good", "0")
    tab.click("Save step")
    expect tab.is_visible("Choose from 1 to 10,080 minutes, which is a week.")
    tab.type("Minutes that it stays good", "15")
    tab.click("Save step")

    saved = written_step(lea, id, 6).details
    expect saved.instruction == `Open the graph of {{Replica}}`
    expect saved.command == `errors --since={{Timeline}}`
    expect saved.good_for == 15 and saved.relies_on == ["lag"]
    expect saved.fields.map(field => Text(field.name)) == ["Error rate"]
  })
}

test "a lead unticks a check that has been deleted" with test_tabs {
  play(() => {
    lea = invited("lea", :lead).0
    id = lea.send(Server.drafts.create_example())
    lea.send(Server.drafts.delete_step(id, seen_step(lea, id, 2)))
    tab = lea.open_tab("/runbooks/{id}/draft")
    tab.click("Edit Promote the replica")
    expect tab.texts(css(".blanks-hint mark")) == ["Primary", "Replica", "Ticket", "Backup ID"]
    tab.click("A deleted step")
    tab.click("Save step")
    expect tab.is_visible("Add a step") and tab.count(css(".alert.danger")) == 0
  })
}

test "picking a value inside a blank that's already closed doesn't close it again" with test_tabs {
  play(() => {
    lea = invited("lea", :lead).0
    tab = lea.open_tab("/runbooks/{lea.send(Server.drafts.create_example())}/draft/new-step")
    tab.type("Command to copy", `fence {{}} -f`)
    for key in "left left left left left r e enter".split(' ') { tab.press(key) }
    expect tab.value("Command to copy") == `fence {{Replica}} -f`
  })
}

test "no value is offered after a plain pair of braces" with test_tabs {
  play(() => {
    lea = invited("lea", :lead).0
    tab = lea.open_tab("/runbooks/{lea.send(Server.drafts.create_example())}/draft/new-step")
    tab.type("Command to copy", `inspect -f {{{{`)
    expect not tab.is_visible(css("[role=option]"))
  })
}

// What a lead may have written on each side of a blank.
table Surroundings | before: Str        | after: Str {
  nothing          | ""                 | ""
  accents          | "é "               | " à"
  other_blanks     | `{{Primary}}`      | `{{Ticket}}`
  json             | `{"to":{"host":`   | `}}`
  json_with_more   | `{"to":{"host":"`  | `","port":1}}`
  template         | `-f '{{{{.State}}` | `{{{{.Id}}'`
  in_template      | `{{{{`             | `}}`
}

test "picking a value makes just that blank, and leaves what's round it" with test_tabs {
  play(() => {
    lea = invited("lea", :lead).0
    tab = lea.open_tab("/runbooks/{lea.send(Server.drafts.create_example())}/draft/new-step")
    for text in Surroundings.all {
      for rest_of_blank in ["", `}}`, `imary }}`] {
        after: Text = "{rest_of_blank}{text.after}"
        tab.type("Command to copy", text.before + `{{r` + after)
        for _ in 0..after.char_count() { tab.press("left") }
        tab.press("e")
        tab.press("enter")
        expect tab.value("Command to copy") == text.before + `{{Replica}}` + text.after
      }
    }
  })
}

// ## Points of no return

test "a lead marks a point of no return, which the review, the runbook and a run show"
    with test_tabs {
  play(() => {
    lea = invited("lea", :lead).0
    id = draft_of(lea, [
      StepDetails { title: "Look", instruction: "Look.", good_for: 5 },
      StepDetails { title: "Drop", instruction: "Drop it.", relies_on: ["Look"] },
    ])

    tab = lea.open_tab("/runbooks/{id}/draft")
    tab.click("Edit Look")
    tab.click("Point of no return")
    tab.click("Save step")
    expect tab.has_text(css("form"), "A check can't be a point of no return.")
    tab.click("Cancel")

    tab.click("Edit Drop")
    tab.click("Point of no return")
    tab.click("Save step")
    tab.click("Publish…")
    expect tab.has_text(css("dialog"), "Point of no return")
    tab.click("Publish version 1")
    expect tab.texts(css(".badge")) == ["Check, good for 5 min", "Point of no return"]

    tab.click("Start a run")
    expect tab.texts(css(".outline-steps li:nth-child(2) .badge")) == ["Point of no return"]
    expect not tab.has_text(css(".step-card"), "Point of no return")
    pass_check(tab)
    expect tab.has_text(css(".step-card"), "Point of no return")
  })
}

// ## Checks that nothing relies on

// Returns what the draft's screen says, once the review before publishing has said the same.
fn loose_check_warnings(lead: TestClient, id: Str) -> List<Text> {
  tab = lead.open_tab("/runbooks/{id}/draft")
  on_screen = tab.texts(css(".loose-checks li"))
  tab.click("Publish…")
  expect tab.texts(css("dialog .loose-checks li")) == on_screen
  tab.click("Publish version 1")
  expect lead.send(Server.runbooks.latest(id))?.version == 1
  on_screen
}

test "a check that no later step relies on is named, and can still be published" with test_tabs {
  play(() => {
    lea = invited("lea", :lead).0
    (instruction, is_ticked, is_named) =
      each(("Go.", false, true), ("Go.", true, false), (`Keep {{Backup ID}}.`, false, false))
    relies_on: List<Text> = if is_ticked { ["Backup", "Lag"] } else { ["Lag"] }
    fields: List<DraftField> = [DraftField { id: 0, name: "Backup ID" }]
    id = draft_of(lea, [
      StepDetails { title: "Backup", instruction: "Look.", good_for: 30, fields },
      StepDetails { title: "Lag", instruction: "Look.", good_for: 5 },
      StepDetails { title: "Promote", instruction, relies_on },
      StepDetails { title: "Verify", instruction: "Look.", good_for: 5 },
    ])

    expected: List<Text> = if is_named { ["Step 1, Backup"] } else { [] }
    expect loose_check_warnings(lea, id) == expected
  })
}

test "the example has no check that nothing relies on" with test_tabs {
  play(() => {
    lea = invited("lea", :lead).0
    expect loose_check_warnings(lea, lea.send(Server.drafts.create_example())).is_empty()
  })
}

// Each step records one value, and may tick or use the value of any earlier one.
test "a check is named just if no later step ticks it or uses its value" (seed: u32)
    with test_tabs {
  set_time_limit(5m)
  play(() => {
    var rng = random.new(seed), steps = List<StepDetails>(), needed = Set<Int>()
    for index in 0..6 {
      var step = StepDetails {
        title: "s{index}",
        instruction: "Go.",
        fields: [DraftField { id: 0, name: "v{index}" }],
        good_for: if rng.below(3) == 0 { none } else { 5 },
      }

      for earlier in 0..index {
        match rng.below(10) {
          0 => step.command = step.command + blanks.written("v{earlier}")
          1 if steps[earlier].good_for is not none => step.relies_on.push("s{earlier}")
          else => continue
        }

        needed.add(earlier)
      }

      steps.push(step)
    }

    loose = [0, 1, 2, 3, 4].filter(it => steps[it].good_for is not none and not needed.has(it))
    lea = invited("lea", :lead).0
    tab = lea.open_tab("/runbooks/{draft_of(lea, steps)}/draft")
    expect tab.texts(css(".loose-checks li")) == loose.map(it => Text("Step {it + 1}, s{it}"))
  })
}
