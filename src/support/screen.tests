// Reading a run's screen, and using it.
import test_tabs { BrowserTab, css }
import server/scenarios { wait }
import ./team { Team }

pub fn instruction(tab: BrowserTab) -> Text { tab.texts(css(".instruction")).join(" AND ") }

// The warnings that an earlier step was done with another value.
pub fn change_warnings(tab: BrowserTab) -> List<Text> { tab.texts(css(".changed-value")) }

// The warnings that the next step may already have been carried out.
pub fn doubt_warnings(tab: BrowserTab) -> List<Text> {
  tab.texts(css(".offered-before")).map(text => text.replace("\u{202f}", " "))
}

// What one of those says.
pub fn doubt_warning(step: Str, to: Str, at: Str) -> Text {
  "Step {step}, may already have been carried out. "
    + "It was first offered to {to} on Mar 1, 2027, {at} AM. Find out before you carry it out."
}

// `value` is typed in the field that `name` labels, if the check has one.
pub fn pass_check(tab: BrowserTab, name: Str = "", value: Str = "") {
  tab.click("It passed")
  if not name.is_empty() { tab.type(name, value) }
  tab.click("Record check")
}

// Uses the dialog, on the holder's screen.
pub fn correct_by_dialog(tab: BrowserTab, name: Str, value: Str) {
  set_by_dialog(tab, "Change {name}", value)
}

// The same for a value that the step is waiting for.
pub fn fill_in_by_dialog(tab: BrowserTab, name: Str, value: Str) {
  set_by_dialog(tab, "Fill in {name}", value)
}

fn set_by_dialog(tab: BrowserTab, button: Str, value: Str) {
  tab.click(button)
  tab.type("Value", value)
  tab.click("Save value")
}

// A hidden tab draws nothing, which makes a long wait cheap.
pub fn look_away(tab: BrowserTab, time: Duration) {
  tab.hide()
  wait(time)
  tab.show()
}

pub type Absence = hidden_tab | back_button | link | reload | closed_tab

// Has Ann leave the run's screen, and returns the tab that shows it again.
pub fn leave_while(team: Team, tab: BrowserTab, absence: Absence, meanwhile: fn()) -> BrowserTab {
  match absence {
    :hidden_tab | :reload => tab.hide()
    :back_button | :link => tab.click("History")
    :closed_tab => tab.close()
  }

  meanwhile()
  match absence {
    :hidden_tab => tab.show()
    :back_button => tab.back()
    :link => tab.visit(team.ann.address())
    :reload => {
      tab.reload()
      tab.show()
    }
    :closed_tab => return team.ann.open_run()
  }

  tab
}
