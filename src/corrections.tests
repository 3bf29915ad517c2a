// The warning that an earlier step was done with another value.
import test_tabs
import server/scenarios { kill, start }
import ./main { play }
import ./support/drafting { draft_step }
import ./support/failover { close, point_back, pool_check, repoint }
import ./support/screen { change_warnings, correct_by_dialog, instruction }
import ./support/team { Team, team_at }

with scenarios, test_tabs

fn before_wiping() -> Team {
  steps = [
    draft_step("Choose", records: ["Host"]),
    draft_step("Snapshot", instruction: `Snapshot {{Host}}.`, records: ["Snap"]),
    draft_step("Verify", instruction: `Verify {{Snap}}.`, good_for: 30),
    draft_step("Wipe", instruction: `Wipe {{Host}}.`, relies_on: ["Verify"]),
  ]

  team_at(3, :custom(steps, [["a"], ["s-1"]]))
}

test "everyone is told that an earlier step was done with another value, which blocks nothing" {
  play(() => {
    team = before_wiping()
    team.ann.set_value("Host", "b")
    if each(false, true) {
      kill()
      start([])
    }

    (anns, bos) = (team.ann.open_run(), team.bo.open_run())
    for tab in [anns, bos] {
      expect instruction(tab) == "Wipe b."
      expect change_warnings(tab) == ["Step 2, Snapshot, was done with a as Host, which is now b."]
    }

    anns.click("Complete step")
    expect anns.is_visible("This run is finished")
  })
}

test "the warning goes if the value is changed back" {
  play(() => {
    team = before_wiping()
    team.ann.set_value("Host", "b")
    tab = team.ann.open_run()
    expect change_warnings(tab).size == 1
    correct_by_dialog(tab, "Host", "a")
    expect instruction(tab) == "Wipe a." and change_warnings(tab).is_empty()
  })
}

test "each earlier step is named with the value that it had, until the value is that again" {
  play(() => {
    users = ["Drain", "Patch", "Boot"].map(it => draft_step(it, instruction: `Use {{Host}}.`))
    team = team_at(2, :custom([draft_step("Choose", records: ["Host"])] + users, [["a"]]))
    team.ann.set_value("Host", "b")
    team.ann.complete(2)
    team.ann.set_value("Host", "c")
    expect change_warnings(team.bo.open_run()) == [
      "Step 2, Drain, was done with a as Host, which is now c.",
      "Step 3, Patch, was done with b as Host, which is now c.",
    ]

    team.ann.set_value("Host", "a")
    expect change_warnings(team.bo.open_run())
      == ["Step 3, Patch, was done with b as Host, which is now a."]
  })
}

test "a step names no check, no step that had the new value, and no value that it doesn't use" {
  play(() => {
    team = team_at(repoint)
    promotion: Text =
      "Step 4, Promote the replica, was done with db-2 as Replica, which is now db-3."
    (name, text, expected) = each(("Replica", "db-3", some(promotion)), ("Primary", "db-9", none))
    team.ann.set_value(name, text)
    tab = team.ann.open_run()
    for place in ["Step 5 of 6", "Step 6 of 6"] {
      expect tab.is_visible(place)
        and change_warnings(tab).size <= 1
        and change_warnings(tab).first() == expected
      if place == "Step 5 of 6" { tab.click("Complete step") }
    }
  })
}

test "a rollback's checks and steps are warned too, and nothing is said twice" {
  play(() => {
    team = team_at(close)
    team.ann.roll_back(none)
    for index in [pool_check, point_back] { team.ann.complete(index) }
    team.ann.set_value("Primary", "db-9")
    expect change_warnings(team.bo.open_run()) == [
      "Promote the replica was done with db-1 as Primary, which is now db-9.",
      "Step 5.2, Point the apps back, was done with db-1 as Primary, which is now db-9.",
    ]
  })
}
