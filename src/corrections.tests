// The warning that an earlier step was done with another value.
import calls { Seen }
import test_tabs { BrowserTab, css }
import server/scenarios { kill, start }
import ../share/writing { DraftStep }
import ./main { play }
import ./record { instruction }
import ./rollback { roll_back }
import ./runs { Team, seen_run, team_at }
import ./support/drafting { draft_step, publish_draft, write_draft }
import ./support/failover { close, hosts, repoint }

with scenarios, test_tabs

// Ann holds a run of these steps, and has completed the first few with `typed`.
pub fn team_with(steps: [DraftStep], typed: [List<Text>] = []) -> Team {
  team = team_at(hosts)
  runbook_id = write_draft(team.lea, steps)
  publish_draft(team.lea, runbook_id)
  id = team.ann.send(Server.runs.start(runbook_id, Seen.of(1), ""))
  for index, values in typed {
    team.ann.send(Server.record.complete(seen_run(team.ann, id), index, values.map(it => it), ""))
  }

  Team { ..team, runbook_id, id }
}

fn correct(team: Team, name: Str, text: Str) {
  team.ann.send(Server.record.set_value(seen_run(team.ann, team.id), name, text))
}

fn warnings(tab: BrowserTab) -> List<Text> { tab.texts(css(".changed-value")) }

fn before_wiping() -> Team {
  steps = [
    draft_step("Choose", records: ["Host"]),
    draft_step("Snapshot", instruction: `Snapshot {{Host}}.`, records: ["Snap"]),
    draft_step("Verify", instruction: `Verify {{Snap}}.`, good_for: 30),
    draft_step("Wipe", instruction: `Wipe {{Host}}.`, relies_on: ["Verify"]),
  ]

  team_with(steps, typed: [["a"], ["s-1"], []])
}

test "everyone is told that an earlier step was done with another value, which blocks nothing" {
  play(() => {
    team = before_wiping()
    correct(team, "Host", "b")
    if each(false, true) {
      kill()
      start([])
    }

    (anns, bos) = (team.ann.open_tab("/runs/{team.id}"), team.bo.open_tab("/runs/{team.id}"))
    for tab in [anns, bos] {
      expect instruction(tab) == "Wipe b."
      expect warnings(tab) == ["Step 2, Snapshot, was done with a as Host, which is now b."]
    }

    anns.click("Complete step")
    expect anns.is_visible("This run is finished")
  })
}

test "the warning goes if the value is changed back" {
  play(() => {
    team = before_wiping()
    correct(team, "Host", "b")
    tab = team.ann.open_tab("/runs/{team.id}")
    expect warnings(tab).size == 1
    tab.click("Change Host")
    tab.type("Value", "a")
    tab.click("Save value")
    expect instruction(tab) == "Wipe a." and warnings(tab).is_empty()
  })
}

test "a step names no check, no step that had the new value, and no value that it doesn't use" {
  play(() => {
    team = team_at(repoint)
    promotion: Text =
      "Step 4, Promote the replica, was done with db-2 as Replica, which is now db-3."
    (name, text, expected) = each(("Replica", "db-3", some(promotion)), ("Primary", "db-9", none))
    correct(team, name, text)
    tab = team.ann.open_tab("/runs/{team.id}")
    for place in ["Step 5 of 6", "Step 6 of 6"] {
      expect tab.is_visible(place) and warnings(tab).size <= 1 and warnings(tab).first() == expected
      if place == "Step 5 of 6" { tab.click("Complete step") }
    }
  })
}

test "a rollback's checks and steps are warned too, and nothing is said twice" {
  play(() => {
    team = team_at(close)
    roll_back(team.ann, team.id, none)
    do_rollback_steps(team, 2)
    correct(team, "Primary", "db-9")
    expect warnings(team.bo.open_tab("/runs/{team.id}")) == [
      "Promote the replica was done with db-1 as Primary, which is now db-9.",
      "Step 5.2, Point the apps back, was done with db-1 as Primary, which is now db-9.",
    ]
  })
}

fn do_rollback_steps(team: Team, count: Int) {
  for _ in 0..count {
    shown = team.shown()
    team.ann.send(Server.record.complete(Seen.of(shown.bookmark), shown.position, [], ""))
  }
}
