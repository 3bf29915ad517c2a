// The step that ends a run, after which nothing can be filled in.
import test_tabs { BrowserTab, css }
import server/scenarios
import ../share/writing { DraftStep }
import ./main { play }
import ./support/drafting { draft_step }
import ./support/team { team_at }

with scenarios, test_tabs

fn with_value_that_can_wait(id: Str, name: Str, undoes: Text? = none) -> DraftStep {
  var step = draft_step(id, records: [name], undoes: undoes)
  step.details.fields[0].can_wait = true
  step
}

fn speaks_of_later(tab: BrowserTab, field: Str) -> Bool {
  tab.has_text(css(".step-card"), "later") or tab.attribute(field, "placeholder") is not none
}

const ending = "This step ends the run, so values that are left empty will stay empty."

test "the last step says that empty values will stay empty, and can be completed with them" {
  play(() => {
    steps = [
      with_value_that_can_wait("Open", "Ticket"),
      with_value_that_can_wait("Report", "Report link"),
    ]

    team = team_at(0, :custom(steps, []))
    tab = team.ann.open_run()
    expect tab.attribute("Ticket", "placeholder") == "Can be filled in later"
    expect not tab.is_visible(css(".last-step"))
    tab.click("Complete step")
    expect tab.texts(css(".last-step")) == ["{ending} Earlier steps left Ticket empty."]
    expect not speaks_of_later(tab, "Report link")

    tab.click("Complete step")
    expect tab.is_visible("This run is finished")
    expect tab.texts(css(".readings")) == ["Report link left empty", "Ticket left for later"]
    for name in ["Ticket", "Report link"] {
      expect team.ann.set_value(name, "1") fails e
        and e.message == "This run has ended, so nothing was recorded."
    }
  })
}

test "so does a rollback's last step, which names the values of a step that may have been done" {
  play(() => {
    steps = [
      with_value_that_can_wait("Open", "Ticket"),
      draft_step("Switch", records: ["Timeline"]),
      draft_step("Report", records: ["Report link"]),
      with_value_that_can_wait("Switch back", "Job", undoes: "Switch"),
      with_value_that_can_wait("Close", "Reason", undoes: "Open"),
    ]

    team = team_at(1, :custom(steps, [[""]]))
    team.ann.roll_back(:may_have_been)
    tab = team.ann.open_run()
    expect speaks_of_later(tab, "Job") and not tab.is_visible(css(".last-step"))
    tab.click("Complete step")
    expect tab.texts(css(".last-step"))
      == ["{ending} Earlier steps left Ticket, Timeline, and Job empty."]
    expect not speaks_of_later(tab, "Reason")

    tab.click("Complete step")
    expect tab.is_visible("This run was rolled back")
    expect tab.texts(css(".readings"))[..2] == ["Reason left empty", "Job left for later"]
  })
}
