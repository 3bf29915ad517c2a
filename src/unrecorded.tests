// What's typed for a step that isn't a check, until its writer records it.
import test_tabs { BrowserTab, css }
import server/scenarios { wait }
import ./account { sign_in_by_form }
import ./handover
import ./main { play }
import ./record { pass_check }
import ./rollback { roll_back }
import ./run { lag, promote }
import ./runs { Team, do_step, seen_run, team_at }
import ./step_time { march }

with scenarios, test_tabs

const fields: [Str] = ["Timeline", "What happened", "When it was done"]
const typed: List<Text> = ["t-7", "Fenced slowly", "2027-03-01T09:00"]

const quoted: List<Text> = [
  "Timeline: t-7",
  "When it was done: Mar 1, 2027, 9:00 AM",
  "Fenced slowly",
]

// Returns Ann's tab, where she has typed all three for the promotion.
fn typing_tab(team: Team) -> BrowserTab {
  tab = team.ann.open_tab("/runs/{team.id}")
  for i, field in fields { tab.type(field, typed[i]) }
  tab
}

fn is_in_fields(tab: BrowserTab) -> Bool {
  tab.is_visible("Timeline") and fields.map(field => tab.value(field)) == typed
}

fn is_quoted(tab: BrowserTab) -> Bool { quoted.all(line => tab.screen().contains(line)) }

fn has_no_trace(tab: BrowserTab) -> Bool {
  not tab.screen().contains("t-7") and not tab.screen().contains("Fenced slowly")
}

// A hidden tab draws nothing, which makes a long wait cheap.
fn look_away(tab: BrowserTab, time: Duration) {
  tab.hide()
  wait(time)
  tab.show()
}

fn bo_takes_over(team: Team) {
  team.bo.send(Server.handover.take_over(seen_run(team.bo, team.id), "Ann is away"))
}

test "what was typed outlasts a stale check and a reload or Back, and goes once it's recorded" {
  play(() => {
    team = team_at(promote)
    tab = typing_tab(team)
    look_away(tab, 6m)
    if each(false, true) {
      tab.reload()
    } else {
      tab.click("History")
      tab.back()
    }

    pass_check(tab, "Lag", "1s")
    expect is_in_fields(tab)
    tab.click("Complete step")
    shown = team.shown()
    expect shown.values.get("Timeline") == "t-7" and shown.steps[promote].done_at == march("09:00")
    for _ in 0..2 {
      expect tab.is_visible("Step 5 of 6") and tab.texts(css(".log .note")) == ["Fenced slowly"]
      expect tab.value("What happened") == "" and tab.value("When it was done") == ""
      expect tab.texts(css(".unrecorded, #notices")).join("") == ""
      tab.reload()
    }
  })
}

test "after a takeover its writer can read it but not record it, and nobody else can read it" {
  play(() => {
    team = team_at(promote)
    tab = typing_tab(team)
    bo_takes_over(team)
    tab.reload()
    expect is_quoted(tab) and tab.count(css("form")) == 0
    look_away(tab, 6m)
    expect is_quoted(tab)

    do_step(team.bo, team.id, lag)
    bos = team.bo.open_tab("/runs/{team.id}")
    expect has_no_trace(bos) and fields.all(field => bos.value(field) == "")
    do_step(team.bo, team.id, promote)
    wait(2s)
    expect tab.is_visible("Step 5 of 6") and is_quoted(tab)
    tab.reload()
    expect is_quoted(tab)

    tab.click("Sign out")
    sign_in_by_form(tab, "bo", "a-password")
    tab.visit("/runs/{team.id}")
    expect tab.is_visible("Complete step") and has_no_trace(tab)
  })
}

test "what was typed can be read once a rollback has started" {
  play(() => {
    team = team_at(promote)
    tab = typing_tab(team)
    tab.click("Roll back…")
    tab.click("It may have been")
    tab.type("Why you're rolling it back", "It hung.")
    tab.click("Start rollback")
    expect tab.is_visible("Undoes step 4, Promote the replica") and is_quoted(tab)
    tab.reload()
    expect is_quoted(tab)
  })
}
