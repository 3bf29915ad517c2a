// The warning that a step may already have been carried out.
import random
import test_tabs { BrowserTab, css }
import server/scenarios { becomes_true, kill, move_clock, start, wait }
import ../share/recording { Typed }
import ./main { play }
import ./support/failover { backup, close, lag, promote }
import ./support/screen {
  doubt_warning, doubt_warnings, fill_in_by_dialog, instruction, pass_check,
}
import ./support/team { Participant, start_run, team_at }

with scenarios

const promotion: Str = "4, Promote the replica"

test "a step that outlasts its check comes back with a warning, until it's completed"
    with test_tabs {
  set_time_limit(3m)
  play(() => {
    team = team_at(promote)
    tab = team.ann.open_run()
    expect instruction(tab).starts_with("Fence") and doubt_warnings(tab).is_empty()

    wait(6m)
    expected = [doubt_warning(promotion, "ann", "9:00")]
    expect instruction(tab).starts_with("It passes if db-2") and doubt_warnings(tab) == expected
    pass_check(tab, "Lag", "promoted")
    expect instruction(tab).starts_with("Fence") and doubt_warnings(tab) == expected

    kill()
    start([])
    tab.reload()
    expect doubt_warnings(tab) == expected
    tab.type("Timeline", "7")
    tab.click("Complete step")
    expect tab.is_visible("Step 5 of 6") and doubt_warnings(tab).is_empty()
  })
}

test "after a takeover both screens warn, and the step can be completed at once" with test_tabs {
  play(() => {
    team = team_at(promote)
    (anns, bos) = (team.ann.open_run(), team.bo.open_run())
    wait(1m)
    expect doubt_warnings(bos).is_empty()
    bos.click("Take over…")
    bos.type("Why you're taking over", "Ann's line has dropped.")
    bos.click("Take over")

    expected = [doubt_warning(promotion, "ann", "9:00")]
    expect doubt_warnings(bos) == expected
      and becomes_true(3s, () => doubt_warnings(anns) == expected)
    bos.type("Timeline", "7")
    bos.click("Complete step")
    expect bos.is_visible("Step 5 of 6") and doubt_warnings(bos).is_empty()
  })
}

test "a step isn't offered until its blanks are filled" with test_tabs {
  set_time_limit(3m)
  play(() => {
    team = team_at(close)
    team.bo.take_over()
    wait(3m)
    bos = team.bo.open_run()
    expect doubt_warnings(bos).is_empty()
    fill_in_by_dialog(bos, "Ticket", "OPS-4")
    expect bos.is_visible("Complete step") and doubt_warnings(bos).is_empty()

    team.bo.hand_over(team.ann_id)
    expect doubt_warnings(team.ann.open_run())
      == [doubt_warning("6, Close the ticket", "bo", "9:03")]
  })
}

test "the warning comes on time with the network down, and goes when the run is abandoned"
    with test_tabs {
  play(() => {
    team = team_at(promote)
    wait(4m + 50s)
    tab = team.ann.open_run()
    tab.set_network(:offline)
    expect doubt_warnings(tab).is_empty()
    wait(11s)
    expect doubt_warnings(tab) == [doubt_warning(promotion, "ann", "9:00")]

    tab.set_network(:ok)
    team.ann.abandon()
    expect doubt_warnings(team.bo.open_run()).is_empty()
    expect team.shown().offer?.is_in_doubt == false
  })
}

test "a step whose checks weren't all fresh at once has never been offered" with test_tabs {
  play(() => {
    team = team_at(lag)
    wait(31m)
    team.ann.complete(lag)
    tab = team.ann.open_run()
    expect doubt_warnings(tab).is_empty()
    pass_check(tab, "Backup ID", "bk-8")
    expect instruction(tab).starts_with("Fence") and doubt_warnings(tab).is_empty()
  })
}

// README.md gives these two as known limits.
test "a run that's only reopened has no warning, and nor has one that's abandoned" with test_tabs {
  play(() => {
    team = team_at(promote)
    team.ann.open_run().close()
    wait(1m)
    tab = team.ann.open_run()
    expect instruction(tab).starts_with("Fence") and doubt_warnings(tab).is_empty()
    tab.type("Timeline", "7")
    tab.click("Complete step")
    expect tab.is_visible("Step 5 of 6")

    ann = start_run(team.ann.client, team.runbook, promote)
    ann.hand_over(team.bo_id)
    ann.beside(team.bo.client).abandon()
    tab.visit(ann.address())
    expect tab.is_visible("This run was abandoned at step 4") and doubt_warnings(tab).is_empty()
  })
}

// ## Any run at all

type Happening = carry_on | pause | lag_fails | backup_repeated | value_set | taken_over

// Many of these are refused, which is no matter here.
fn try_to(happening: Happening, person: Participant, value: Typed) {
  shown = person.shown()
  stale = shown.steps[shown.position].step.checks.first_where(
    check => shown.steps[check].freshness is not :fresh(_)
  )
  match happening {
    :carry_on => person.complete(stale else shown.position)
    :pause => move_clock(6m)
    :lag_fails => person.fail_check(lag)
    :backup_repeated => person.complete(backup)
    :value_set => {
      name = if shown.position == close { "Ticket" } else { "Replica" }
      person.set_value(name, value)
    }
    :taken_over => person.take_over()
  }
}

// Whether the screen shows a step that isn't a check, with nothing to wait for.
fn shows_step_to_do(tab: BrowserTab) -> Bool {
  not tab.has_text(css(".step-card"), "Check, good for") and not tab.is_visible(css("mark.blank"))
}

data Sighting { position: Int, revision: Int, holder: Text }

// This goes by what a screen has shown, and knows nothing of when the server offers a step.
test "a step that has been shown comes back with a warning, and no other has one" (seed: u32)
    with test_tabs {
  set_time_limit(5m)
  play(() => {
    var rng = random.new(seed)
    team = team_at(rng.below(close + 1))
    tab = team.lea.open_run()
    var is_with_ann = true, first: Sighting? = none

    for turn in 0..12 {
      shown = team.shown()
      if shown.standing is :finished(_) { break }
      tab.reload()
      is_to_do = shows_step_to_do(tab)
      if first?.position != shown.position {
        holder: Text = if is_with_ann { "ann" } else { "bo" }
        sighting = Sighting { position: shown.position, revision: shown.bookmark.revision, holder }
        first = if is_to_do { sighting } else { none }
      }

      if first is some(earlier) and not (is_to_do and earlier.revision == shown.bookmark.revision) {
        expect doubt_warnings(tab).count(it => it.contains("first offered to {earlier.holder} "))
          == 1
      } else {
        expect doubt_warnings(tab).is_empty()
      }

      happening = Happening.all.get(rng.below(8)) else :carry_on
      if happening is :taken_over { is_with_ann = not is_with_ann }
      try_to(happening, if is_with_ann { team.ann } else { team.bo }, "v{turn}") catch e {
        expect e.kind is :invalid
      }
    }
  })
}
