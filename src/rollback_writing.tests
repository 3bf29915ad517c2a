// Writing rollback steps.
import calls { Edit, Seen }
import test_tabs { css }
import server/scenarios { TestClient, becomes_true }
import ../share/writing { DraftField, StepDetails }
import ./drafts
import ./main { play }
import ./procedure
import ./runbooks
import ./runs
import ./support/accounts { invited }
import ./support/drafting {
  draft_step, publish_draft, seen_draft, seen_step, write_draft, written_step,
}
import ./support/switchover {
  freeze, pick, reach, restore, spoiled, switch, switchover, unfreeze, verify,
}

with scenarios

// Each step's number and title, with the rollback steps in the order that they'd be taken.
fn outline(lead: TestClient, id: Str) -> List<Text> {
  steps = seen_draft(lead, id).value.steps
  List.filled_by(steps.size, index => Text("{procedure.number(steps, index)} {steps[index].title}"))
}

const plain = StepDetails { title: "Plain", instruction: "Do it." }

test "rollback steps move and are deleted with their step, and are reordered within their list" {
  play(() => {
    lea = invited("lea", :lead).0
    id = write_draft(lea, switchover())
    ids = lea.send(Server.drafts.review(id)).steps.map(step => copy step.written.id)
    lea.send(Server.drafts.move_step(id, ids[freeze], none))
    expect outline(lea, id)[6..] == ["7 Freeze", "7.1 Unfreeze", "4.1 Reach", "4.2 Restore"]
    lea.send(Server.drafts.move_step(id, ids[reach], none))
    lea.send(Server.drafts.add_rollback_step(id, ids[freeze], plain))
    lea.send(Server.drafts.add_step(id, plain))
    expect outline(lea, id)[7..]
      == ["8 Plain", "7.1 Unfreeze", "7.2 Plain", "4.1 Restore", "4.2 Reach"]

    for (moved, before) in [(unfreeze, restore), (unfreeze, pick), (pick, unfreeze)] {
      expect lea.send(Server.drafts.move_step(id, ids[moved], ids[before])) fails e
        and e.message == "A step can only be moved within its own list."
    }

    lea.send(Server.drafts.delete_step(id, seen_step(lea, id, 3)))
    expect outline(lea, id)[5..] == ["6 Freeze", "7 Plain", "6.1 Unfreeze", "6.2 Plain"]
    lea.send(Server.drafts.delete_step(id, seen_step(lea, id, 7)))
    expect outline(lea, id)[5..] == ["6 Freeze", "7 Plain", "6.1 Plain"]
  })
}

test "a step isn't deleted along with a rollback step that its deleter hasn't seen" {
  play(() => {
    (lea, lou) = (invited("lea", :lead).0, invited("lou", :lead).0)
    id = write_draft(lea, switchover())
    seen = seen_step(lea, id, switch)
    lou.send(Server.drafts.add_rollback_step(id, seen.value.step.id, plain))
    expect lea.send(Server.drafts.delete_step(id, seen)) fails e and e.code == "changed_elsewhere"
  })
}

test "a check or a rollback step isn't given rollback steps, or made a point of no return" {
  play(() => {
    lea = invited("lea", :lead).0
    id = write_draft(lea, switchover())
    step = written_step(lea, id, each(verify, restore))
    expect lea.send(Server.drafts.add_rollback_step(id, step.id, plain)) fails e
      and e.message == "Only a main step that isn't a check can have rollback steps."
    marked = Edit.of(step.details, StepDetails { ..step.details, is_point_of_no_return: true })
    expect lea.send(Server.drafts.update_step(id, step.id, marked)) fails e
      and e.message.ends_with("can't be a point of no return.")
  })
}

test "a draft whose rollback steps have a problem isn't published" {
  play(() => {
    lea = invited("lea", :lead).0

    // The others can't be typed in that order.
    (written, problem) = spoiled(each(0, 1, 2, 4, 5, 6, 7, 8, 9))
    id = write_draft(lea, written)
    expect publish_draft(lea, id) fails e and e.message == problem
  })
}

test "a step that becomes a check keeps its rollback steps, and can't be published with them" {
  play(() => {
    lea = invited("lea", :lead).0
    id = write_draft(lea, switchover())
    step = written_step(lea, id, freeze)
    _ = lea.send(Server.drafts.update_step(id, step.id, Edit.of(step.details, StepDetails {
      ..step.details,
      good_for: 5,
    })))

    expect publish_draft(lea, id) fails e and e.message == spoiled(3).1
  })
}

test "rollback steps count toward a runbook's 100" {
  play(() => {
    lea = invited("lea", :lead).0
    id = write_draft(lea, List.filled_by(50, index => draft_step("{index}")))
    ids = lea.send(Server.drafts.review(id)).steps.map(step => copy step.written.id)
    for step_id in ids {
      lea.send(Server.drafts.add_rollback_step(id, step_id, plain))
    }

    refusal = "A runbook can have up to 100 steps."
    expect lea.send(Server.drafts.add_step(id, plain)) fails e and e.message == refusal
    expect lea.send(Server.drafts.add_rollback_step(id, ids[0], plain)) fails e
      and e.message == refusal
  })
}

// ## Through the page

test "a lead adds a rollback step, and is offered only the values and checks that it may use"
    with test_tabs {
  play(() => {
    lea = invited("lea", :lead).0
    var written = switchover()
    written[reach].details.fields = [DraftField { id: 0, name: "Route" }]
    id = write_draft(lea, written)
    tab = lea.open_tab("/runbooks/{id}/draft")
    expect not tab.is_visible("Add a rollback step for Verify")
      and not tab.is_visible("Add a rollback step for Restore")
    (link, names, checks) = each(
      ("Add a step", "Old, New, Backup ID, Timeline", "2. Verify, 4. Measure, Point of no return"),
      ("Edit Reach", "Old, New, Backup ID, Timeline", "2. Verify, 4. Measure"),
      (
        "Add a rollback step for Switch",
        "Old, New, Backup ID, Timeline, Route",
        "2. Verify, 4. Measure, 5.1. Reach",
      ),
      ("Add a rollback step for Freeze", "Old, New, Backup ID", "2. Verify"),
    )

    tab.click(link)
    expect tab.texts(css(".blanks-hint mark")).join(", ") == names
    expect tab.texts(css("section > label:has([type=checkbox])")).join(", ") == checks
    if not link.ends_with("Freeze") { return }

    tab.type("Title", "Write")
    tab.type("Instruction", `Write to {{Old}}.`)
    tab.click("2. Verify")
    tab.click("Save step")
    expect tab.texts(css(".rollback-list :is(.step-number, h3)")).join(" ")
      == "3.1 Unfreeze 3.2 Write 5.1 Reach 5.2 Restore"
    expect seen_draft(lea, id).value.steps.last()?.checks == [verify]
  })
}

test "the form for a new step says what it's for, or that its step has been deleted"
    with test_tabs {
  play(() => {
    lea = invited("lea", :lead).0
    id = write_draft(lea, switchover())
    tab = lea.open_tab("/runbooks/{id}/draft/new-step")
    expect tab.texts(css("h1")) == ["New step"]
    tab.click("Cancel")
    tab.click("Add a rollback step for Freeze")
    expect tab.texts(css("h1")) == ["New rollback step for Freeze"]
    lea.send(Server.drafts.delete_step(id, seen_step(lea, id, freeze)))
    expect becomes_true(3s, () => tab.texts(css("h1")) == ["Someone has deleted this step"])
    expect not tab.is_visible("Save step")
  })
}

test "a lead reorders a list of rollback steps, and deletes it with its step" with test_tabs {
  play(() => {
    lea = invited("lea", :lead).0
    id = write_draft(lea, switchover())
    tab = lea.open_tab("/runbooks/{id}/draft")
    if each(true, false) {
      tab.press_in("Move Restore", "space")
      tab.press("up")
      tab.press("space")
    } else {
      tab.resize(1280, 1600)
      tab.drag("Move Restore", "Move Reach")
    }

    expect tab.texts(css(".alert.danger"))
      == ["It relies on step 5.2, which doesn't come before it."]
    expect tab.texts(css(".loose-checks")).is_empty() and tab.is_disabled("Publish…")
    expect outline(lea, id)[4..]
      == ["5 Switch", "6 Drop", "7 Finish", "5.1 Restore", "5.2 Reach", "3.1 Unfreeze"]

    tab.click("Delete Switch")
    expect tab.has_text(css("dialog"), "Its rollback steps will be deleted with it.")
    tab.click("Delete")
    expect tab.texts(css("h3"))
      == ["Pick", "Verify", "Freeze", "Unfreeze", "Measure", "Drop", "Finish"]
  })
}

test "the review and the published runbook show rollback steps, and a run keeps its own"
    with test_tabs {
  play(() => {
    lea = invited("lea", :lead).0
    id = write_draft(lea, switchover())
    tab = lea.open_tab("/runbooks/{id}/draft")
    tab.click("Publish…")
    expect tab.has_text(css("dialog"), "Rollback step 5.2. Restore")
      and tab.count(css(".loose-checks")) == 0
    tab.click("Publish version 1")
    expect tab.texts(css(".published-steps .step-number")).join(" ") == "1 2 3 3.1 4 5 5.1 5.2 6 7"
    expect tab.texts(css(".rollback-list .facts dd")) == ["2. Verify, 5.1. Reach"]
    expect lea.send(Server.runbooks.list()).map(it => (it.steps, it.checks)) == [(7, 2)]
    run_id = lea.send(Server.runs.start(id, Seen.of(1), ""))

    tab.click("Edit")
    tab.click("Edit Restore")
    expect tab.texts(css("h1")) == ["Rollback step 5.2"]
    tab.type("Command to copy", "restore --force")
    tab.click("Save step")
    tab.click("Publish…")
    expect tab.has_text(css("dialog"), "Command: restore --force")
    tab.click("Publish version 2")
    expect tab.texts(css(".rollback-list .command")) == ["restore --force"]
    expect lea.send(Server.runs.show(run_id)).steps[restore].step.command.is_empty()
  })
}
