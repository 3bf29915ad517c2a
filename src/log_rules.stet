// That the log has every change to a run and nothing else, whichever mutation makes it.
// `State.rules` applies these. What an entry says of a step's time is in time_rules.stet.
import server/private_rows { Reader }
import server/saved_state { Tx }
import ./state { State }

pub fn keep(before: State, after: State, reader: Reader, edit tx: Tx) {
  State { runs, log, .. } = after

  is_logged = runs.all_changes(before.runs, (id, old_row, new_row) => {
    revision = (old_row?.read(reader)?.revision else 0) + 1
    new_row?.read(reader)?.revision == revision
      and log.get((id, revision))?.read(reader)?.by == tx.user_id
  })

  is_log_intact = log.all_old_rows(before.log, _ => false)
  kept_log = tx.keeps_rule("each change to a run is logged for good", is_logged and is_log_intact)
  proved require kept_log

  is_log_true = log.all_changes(before.log, ((id, revision), _, new_row) => {
    new_row?.read(reader) is some(entry)
      and entry.by == tx.user_id
      and entry.at == tx.now
      and runs.get(id)?.read(reader)?.revision == revision
      and before.runs.get(id)?.read(reader)?.revision != revision
  })

  kept_entries = tx.keeps_rule("a log entry is for a change that's being made", is_log_true)
  proved require kept_entries
}
