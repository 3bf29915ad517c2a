// A run that was saved before runs kept their offers and failures has no `offer` or `undermined`.
// Its log has all that happened, so they're worked out from that until the run is next saved.
import ./events { Entry, Report }
import ./run { Offer, Outcome, Run, undermine }

// `entries` is the run's whole log, oldest first, each with its revision.
pub fn caught_up(saved: Run, entries: [(Int, Entry)]) -> Run {
  claim is_caught_up_from(result, saved)

  (offer, undermined) = replay(saved, entries)
  var run = Run { ..saved, offer, keeps_offers_and_failures: true }
  for check, behind in undermined { run.undermined[check] = behind }
  run
}

// Whether `found` is what a query or a mutation may take the saved run to be.
pub spec fn is_read_from(found: Run, saved: Run) -> Bool {
  if saved.keeps_offers_and_failures or saved.ended_at() is not none {
    identical(found, saved)
  } else {
    is_caught_up_from(found, saved)
  }
}

// The same run, with an offer and perhaps more undermined checks.
spec fn is_caught_up_from(found: Run, saved: Run) -> Bool {
  identical(found, Run {
    ..saved,
    undermined: found.undermined,
    offer: found.offer,
    keeps_offers_and_failures: true,
  }) and every check, _ in saved.undermined { found.undermined.has(check) }
}

fn replay(saved: Run, entries: [(Int, Entry)]) -> (Offer?, Map<Int, Int>) {
  var past = Run { ..saved, position: 0, outcomes: Map(), values: Map() }

  // A step was then offered even if its checks were undermined, so `past` isn't told of them.
  var undermined = Map<Int, Int>()
  for (revision, entry) in entries {
    match entry.event {
      :completed(report) | :repeated(report) => {
        note_outcome(edit past, report, entry, has_passed: true)
        _ = undermined.swap_remove(report.index)
        if report.index == past.position { past.move_on(entry.at) }
      }
      :failed(report) => {
        note_outcome(edit past, report, entry, has_passed: false)
        undermine(edit undermined, past.checks_resting_on(report.index), report.index)
      }
      :value_set(change) => past.values[change.name] = change.now
      :started | :handed_over(_) | :took_over(_) | :abandoned => {}
      :rollback_started(_) => panic("runs kept their offers before there were rollbacks")
    }

    past.revision = revision
    past.note_offer(entry.by, entry.at)
  }

  (past.offer, undermined)
}

fn note_outcome(edit past: Run, report: Report, entry: Entry, has_passed: Bool) {
  used = past.values_in(past.steps[report.index])
  past.outcomes[report.index] = Outcome { has_passed, by: entry.by, at: entry.at, used }
  for reading in report.readings {
    if reading.text is some(text) { past.values[reading.name] = text }
  }
}
