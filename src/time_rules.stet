// What may be saved as a step's time, whichever mutation saves it. `State.rules` applies these.
//
// They're written from NOTES.md, and call nothing in step_time.stet on purpose.
import server/private_rows { Reader }
import server/saved_state { Tx }
import ./events { Entry, Event }
import ./run { Run }
import ./run_rules { has_moved_on, is_check, starts_rollback }
import ./state { State }

pub fn keep(before: State, after: State, reader: Reader, edit tx: Tx) {
  are_told = after.runs.all_changes(before.runs, (id, old_row, new_row) => {
    (some(was), some(edited)) = (old_row?.read(reader), new_row?.read(reader)) else return true
    after.log.get((id, edited.revision))?.read(reader) is some(entry)
      and tells(entry.event, was, edited)
  })

  kept_told =
    tx.keeps_rule("the log has each step, its given time and a rollback's start", are_told)
  proved require kept_told

  // A pass over a large run is slow, so this starts from the log, and only reads a run for a time.
  are_possible = after.log.all_changes(before.log, ((id, _), _, new_row) => {
    entry = new_row?.read(reader) else return true
    given = given_in(entry.event) else return true
    before.runs.get(id)?.read(reader) is some(was)
      and may_give(given, was, was.position, history(before, id, reader), tx.now)
  })

  kept_times = tx.keeps_rule("a given time is neither in the future nor too early", are_possible)
  proved require kept_times
}

// What a mutation has to show of the event that it logs.
pub spec fn is_fair_entry(
  event: Event,
  before: Run,
  after: Run,
  entries: [Entry],
  now: Moment,
) -> Bool {
  tells(event, before, after)
    and if given_in(event) is some(given) { may_give(given, before, before.position, entries, now) }
}

// The limits are read from the log, so it has to agree with the run.
pub fn tells(event: Event, before: Run, after: Run) -> Bool {
  completed = if event is :completed(report) { some(report.index) } else { none }
  completed == (if has_moved_on(before, after) { some(Int(before.position)) } else { none })
    and (completed is not none or given_in(event) is none)
    and (event is :rollback_started(_)) == starts_rollback(before, after)
    and after.outcomes.all((index, outcome) => {
      if index == completed {
        outcome.done_at == given_in(event)
      } else {
        before.outcomes.get(index) == outcome or outcome.done_at is none
      }
    })
}

pub fn given_in(event: Event) -> Moment? {
  if event is :completed(report) | :repeated(report) | :failed(report) {
    report.done_at
  } else {
    none
  }
}

// Whether this step may be given this time, after the entries that are in its log.
pub fn may_give(given: Moment, run: Run, index: Int, entries: [Entry], now: Moment) -> Bool {
  previous = entries.last_where(it => it.event is :completed(_))
  not is_check(run, index)
    and given <= now
    and minute_of(given) >= minute_of(run.started_at)
    and entries.all(
      it => it.event is not :rollback_started(_) or minute_of(given) >= minute_of(it.at)
    )
    and (if previous is some(step) {
      minute_of(given) >= minute_of(given_in(step.event) else step.at)
    } else {
      true
    })
}

fn minute_of(moment: Moment) -> Int { moment.micros().floor_div(60_000_000) }

pub fn history(db: State, id: Str, reader: Reader) -> List<Entry> {
  db.log.all().under(id).values().filter_map(stored => copy stored.read(reader))
}
