// What a form says of someone's mistakes, and what it saves once they're put right.
import test_tabs { BrowserTab, css }
import server/scenarios { TestClient, becomes_true }
import ../share/writing { DraftStep }
import ./drafts
import ./main { play }
import ./support/accounts { invited }
import ./support/failover { backup, promote }
import ./support/team { team_at }

with scenarios

const bad_title = "Enter a title of up to 100 characters."
const required = "This is required."
const too_long = "Keep this to 2,000 characters."
const bad_minutes = "Choose from 1 to 10,080 minutes, which is a week."
const bad_name = "Enter a name of up to 40 characters, with no braces."

const minutes_field = "Minutes that it stays good"

fn messages(tab: BrowserTab) -> List<Text> { tab.texts(css(".field-error, .form-error")) }

// ## A draft's steps

// `link` opens the form from the screen of the example's draft, and `number` is its step's.
table StepForm      | link: Str                                  | number: Str {
  new_step          | "Add a step"                               | "7"
  new_rollback_step | "Add a rollback step for Repoint the apps" | "5.3"
  edited_step       | "Edit Repoint the apps"                    | "5"
}

// A lead, and her tab on a new draft of the example.
data Writer { lead: TestClient, id: Text, tab: BrowserTab }

fn writer_in(form: StepForm) -> Writer {
  lead = invited("lea", :lead).0
  id = lead.send(Server.drafts.create_example())
  tab = lead.open_tab("/runbooks/{id}/draft")
  tab.click(form.link)
  Writer { lead, id, tab }
}

fn Writer.saved_steps(self) -> List<DraftStep> {
  @lead.send(Server.drafts.review(@id)).steps.map(step => copy step.written)
}

// Presses "Save step", and returns the messages that are then shown.
fn save(tab: BrowserTab) -> List<Text> {
  tab.click("Save step")
  messages(tab)
}

// The numbers that the draft's screen gives the steps that have this title.
fn numbers_of(tab: BrowserTab, title: Str) -> List<Text> {
  (numbers, titles) = (tab.texts(css(".step-number")), tab.texts(css("h3")))
  List
    .filled_by(titles.size, it => it)
    .filter(it => titles[it] == title)
    .map(it => copy numbers[it])
}

test "a new step that has no title is asked for one" with test_tabs {
  play(() => {
    tab = writer_in(:new_step).tab
    tab.type("Instruction", "Tell the team.")
    expect save(tab) == [bad_title]
  })
}

test "an empty title doesn't hide a step's other mistakes" with test_tabs {
  play(() => {
    form = each(StepForm.new_step, StepForm.new_rollback_step, StepForm.edited_step)
    tab = writer_in(form).tab
    if form is :edited_step {
      tab.type("Title", "")
    } else {
      tab.type("Instruction", "Tell the team.")
    }

    tab.type(minutes_field, "0")
    tab.click("Add a value")
    expect save(tab) == [bad_title, bad_minutes, bad_name]
  })
}

test "an empty instruction doesn't hide them either, and the step is added once they're put right"
    with test_tabs {
  play(() => {
    form = each(StepForm.new_step, StepForm.new_rollback_step)
    tab = writer_in(form).tab
    tab.type("Title", "a".repeat(101))
    tab.type(minutes_field, "0")
    expect save(tab) == [bad_title, required, bad_minutes]

    tab.type("Title", "Tell")
    tab.type("Instruction", "Tell the team.")
    tab.type(minutes_field, "")
    expect save(tab).is_empty()
    expect numbers_of(tab, "Tell") == [Text(form.number)]
  })
}

test "a step whose replies were lost is added once, though it's saved again" with test_tabs {
  play(() => {
    form = each(StepForm.new_step, StepForm.new_rollback_step)
    writer = writer_in(form)
    tab = writer.tab
    tab.type("Title", "Tell")
    tab.type("Instruction", "Tell the team.")
    tab.set_network(:lost_reply(100))
    tab.click("Save step")
    doubt = "This may or may not have been saved. Please check."
    expect becomes_true(2m, () => tab.has_text(css("form"), doubt))
    expect writer.saved_steps().any(step => step.details.title == "Tell")

    tab.set_network(:ok)
    expect save(tab).is_empty()
    expect numbers_of(tab, "Tell") == [Text(form.number)]
  })
}

// These are in the order of the screen, once two values have been added.
table StepField | label: Str        | right: Str {
  title         | "Title"           | "Tell"
  instruction   | "Instruction"     | "Tell the team."
  command       | "Command to copy" | "tell --all"
  minutes       | minutes_field     | "15"
  first_name    | "Name of value 1" | "Who"
  second_name   | "Name of value 2" | "When"
}

// The field is given `text`, repeated that many `times`.
table Mistake       | field: StepField | text: Str | times: Size | message: Str {
  empty_title       | :title           | ""        | 1           | bad_title
  blank_title       | :title           | " "       | 2           | bad_title
  long_title        | :title           | "a"       | 101         | bad_title
  empty_instruction | :instruction     | ""        | 1           | required
  long_instruction  | :instruction     | "a"       | 2_001       | too_long
  long_command      | :command         | "a"       | 2_001       | too_long
  no_minutes        | :minutes         | "0"       | 1           | bad_minutes
  over_a_week       | :minutes         | "10081"   | 1           | bad_minutes
  minutes_in_words  | :minutes         | "ten"     | 1           | "Enter a whole number."
  empty_name        | :first_name      | ""        | 1           | bad_name
  long_name         | :first_name      | "a"       | 41          | bad_name
  empty_second_name | :second_name     | ""        | 1           | bad_name
  brace_in_name     | :second_name     | `a}`      | 1           | bad_name
}

// Pasting is quicker than typing a long text.
fn enter(tab: BrowserTab, label: Str, text: Str) {
  tab.type(label, "")
  if not text.is_empty() { tab.paste(label, text) }
}

fn first_in(field: StepField) -> Mistake {
  Mistake.all.first_where(it => it.field == field) else panic("each field has a mistake")
}

// Each mistake by itself, and each beside a mistake in every other field.
fn combinations() -> List<List<Mistake>> {
  var all = List<List<Mistake>>()
  for mistake in Mistake.all {
    all.push([mistake])
    all.push(StepField.all.map(field => if field == mistake.field {
      mistake
    } else {
      first_in(field)
    }))
  }

  all
}

test "one press shows each of a step's mistakes, and only a step that has none is saved"
    with test_tabs {
  set_time_limit(5m)
  play(() => {
    form = each(StepForm.new_step, StepForm.new_rollback_step, StepForm.edited_step)
    writer = writer_in(form)
    (tab, before) = (writer.tab, writer.saved_steps())
    for _ in 0..2 { tab.click("Add a value") }
    for field in StepField.all { enter(tab, field.label, field.right) }

    for mistakes in combinations() {
      for it in mistakes { enter(tab, it.field.label, it.text.repeat(it.times)) }
      typed = StepField.all.map(field => tab.value(field.label))
      expect save(tab) == mistakes.map(it => Text(it.message))
      expect StepField.all.filter(field => tab.attribute(field.label, "aria-invalid") == "true")
        == mistakes.map(it => it.field)
      expect StepField.all.map(field => tab.value(field.label)) == typed
      for it in mistakes { enter(tab, it.field.label, it.field.right) }
    }

    expect writer.saved_steps() == before
    expect save(tab).is_empty()
    expect numbers_of(tab, "Tell") == [Text(form.number)]
    expect writer.saved_steps().filter(step => step.details.title != "Tell")
      == before.filter(step => form is not :edited_step or step.id != "repoint")
  })
}

test "the server's refusal of a step is shown at its field too" with test_tabs {
  play(() => {
    writer = writer_in(each(StepForm.new_step, StepForm.new_rollback_step, StepForm.edited_step))
    (tab, before) = (writer.tab, writer.saved_steps())
    tab.type("Title", "Tell")
    tab.type("Instruction", " ")
    expect save(tab) == ["Say what to do."]
    expect tab.attribute("Instruction", "aria-invalid") == "true" and tab.value("Title") == "Tell"
    expect writer.saved_steps() == before
  })
}

// ## The other forms that have a required field beside one that the page can refuse

test "an empty title doesn't hide a runbook's long summary" with test_tabs {
  play(() => {
    tab = invited("lea", :lead).0.open_tab("/runbooks")
    is_new = each(true, false)
    if not is_new { tab.click("Start from an example") }
    tab.click(if is_new { "New runbook" } else { "Edit title" })
    enter(tab, "Title", "")
    enter(tab, "When to use it", "a".repeat(501))
    tab.click(if is_new { "Create draft" } else { "Save" })
    expect messages(tab) == [bad_title, "Keep the summary to 500 characters."]
  })
}

test "an empty address doesn't hide an invitation's long name" with test_tabs {
  play(() => {
    tab = invited("lea", :lead).0.open_tab("/people")
    enter(tab, "Their name", "a".repeat(101))
    tab.press_in("Their name", "enter")
    expect messages(tab) == ["Enter a name of up to 100 characters.", required]
  })
}

test "an empty value doesn't hide a long note, for a step or a check of a run" with test_tabs {
  play(() => {
    position = each(promote, backup)
    tab = team_at(position).ann.open_run()
    if position == backup { tab.click("It passed") }
    enter(tab, "What happened", "a".repeat(2_001))
    tab.click(if position == backup { "Record check" } else { "Complete step" })
    expect messages(tab) == [required, too_long]
  })
}
