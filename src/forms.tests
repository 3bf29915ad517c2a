// What a form says of someone's mistakes, and what it saves once they're put right.
import test_tabs { BrowserTab, css }
import server/scenarios { TestClient, becomes_true }
import ./drafts
import ./main { play }
import ./support/accounts { invited }

with scenarios

const bad_title = "Enter a title of up to 100 characters."
const no_instruction = "This is required."
const bad_minutes = "Choose from 1 to 10,080 minutes, which is a week."
const bad_name = "Enter a name of up to 40 characters, with no braces."

const minutes_field = "Minutes that it stays good"

// `link` opens the form from the screen of the example's draft.
table StepForm      | link: Str {
  new_step          | "Add a step"
  new_rollback_step | "Add a rollback step for Repoint the apps"
  edited_step       | "Edit Repoint the apps"
}

// A lead, and her tab on a new draft of the example.
data Writer { lead: TestClient, id: Text, tab: BrowserTab }

fn writer_in(form: StepForm) -> Writer {
  lead = invited("lea", :lead).0
  id = lead.send(Server.drafts.create_example())
  tab = lead.open_tab("/runbooks/{id}/draft")
  tab.click(form.link)
  Writer { lead, id, tab }
}

// Presses "Save step", and returns the messages that are then shown.
fn save(tab: BrowserTab) -> List<Text> {
  tab.click("Save step")
  tab.texts(css(".field-error, .form-error"))
}

// The numbers that the draft's screen gives the steps that have this title.
fn numbers_of(tab: BrowserTab, title: Str) -> List<Text> {
  (numbers, titles) = (tab.texts(css(".step-number")), tab.texts(css("h3")))
  List
    .filled_by(titles.size, it => it)
    .filter(it => titles[it] == title)
    .map(it => copy numbers[it])
}

test "a new step that has no title is asked for one" with test_tabs {
  play(() => {
    tab = writer_in(:new_step).tab
    tab.type("Instruction", "Tell the team.")
    expect save(tab) == [bad_title]
  })
}

test "an empty title doesn't hide a step's other mistakes" with test_tabs {
  play(() => {
    form = each(StepForm.new_step, StepForm.new_rollback_step, StepForm.edited_step)
    tab = writer_in(form).tab
    if form is :edited_step {
      tab.type("Title", "")
    } else {
      tab.type("Instruction", "Tell the team.")
    }

    tab.type(minutes_field, "0")
    tab.click("Add a value")
    expect save(tab) == [bad_title, bad_minutes, bad_name]
  })
}

test "an empty instruction doesn't hide them either, and the step is added once they're put right"
    with test_tabs {
  play(() => {
    (form, number) = each((StepForm.new_step, "7"), (StepForm.new_rollback_step, "5.3"))
    tab = writer_in(form).tab
    tab.type("Title", "a".repeat(101))
    tab.type(minutes_field, "0")
    expect save(tab) == [bad_title, no_instruction, bad_minutes]

    tab.type("Title", "Tell")
    tab.type("Instruction", "Tell the team.")
    tab.type(minutes_field, "")
    expect save(tab).is_empty()
    expect numbers_of(tab, "Tell") == [number]
  })
}

test "a step whose replies were lost is added once, though it's saved again" with test_tabs {
  play(() => {
    (form, number) = each((StepForm.new_step, "7"), (StepForm.new_rollback_step, "5.3"))
    writer = writer_in(form)
    tab = writer.tab
    tab.type("Title", "Tell")
    tab.type("Instruction", "Tell the team.")
    tab.set_network(:lost_reply(100))
    tab.click("Save step")
    doubt = "This may or may not have been saved. Please check."
    expect becomes_true(2m, () => tab.has_text(css("form"), doubt))
    expect writer.lead.send(Server.drafts.review(writer.id)).steps
      .any(it => it.preview.title == "Tell")

    tab.set_network(:ok)
    expect save(tab).is_empty()
    expect numbers_of(tab, "Tell") == [number]
  })
}
