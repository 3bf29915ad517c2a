// Runs are never deleted, and a full store refuses everyone's changes. So a run only starts if
// there's room to finish it, and all the others that are under way too.
import runtime
import unix { FileInfo }
import ../share/blanks { Piece }
import ../share/recording { max_note_chars, max_value_chars }
import ../share/writing { max_fields }
import ./procedure { Step }
import ./run { Run }
import ./state { database }

// The store begins to refuse changes at 70% of the memory limit. What's in between is for what
// can't be foreseen, such as handovers, repeated checks and the allocator's waste.
const percent_for_runs = 50

// The store's files take up to this many times as much as its rows.
const disk_factor = 5

// How many more bytes of rows the server could hold. It's none if nothing is known to limit that.
pub fn free() -> Int? {
  var limits = List<Int>()
  if runtime.read(:memory_limit) is some(limit) { limits.push(limit / 100 * percent_for_runs) }
  if FileInfo.disk_space(database.upload_folder().path) is :ok(disk) and disk.total > 0 {
    limits.push(disk.available / disk_factor)
  }

  (try limits.min()) - (runtime.read(:memory_long_lived) else 0)
}

const max_char_bytes = 4
const max_value_bytes = max_value_chars * max_char_bytes
const max_note_bytes = max_note_chars * max_char_bytes

// What it takes to hold a text or a piece, and a log entry, apart from their words.
const bytes_per_text = 64
const bytes_per_entry = 1_000

// A step's given time is kept in its outcome and in the log.
const bytes_for_time = 2 * 16

// A value is kept in the run and in the log, and again in the outcome of each step that uses it.
const bytes_per_value = max_value_bytes + 4 * bytes_per_text

// A rollback's start takes the room of the step that it stops at. But that step's values may then
// have to be filled in, with a log entry for each.
const bytes_to_fill_in = max_fields * (bytes_per_entry + 2 * bytes_per_value)

// The bytes that it may take to complete each of a run's remaining steps once. Its rollback steps
// come last, so this counts every one that it could still need.
pub fn to_finish(run: Run) -> Size {
  remaining = run.steps[run.position..]
  may_roll_back = remaining.any(step => step.undoes is not none)
  remaining.sum(step => to_complete(step)) + if may_roll_back { bytes_to_fill_in } else { 0 }
}

fn to_complete(step: Step) -> Size {
  pieces = step.instruction + step.command
  filled = pieces.sum(piece => if piece is :words(words) { words.size } else { max_value_bytes })
  entry = bytes_per_entry + step.title.size + filled + max_note_bytes
  values = (2 * step.fields.size + step.blanks.size) * bytes_per_value

  // Starts that arrive together don't see each other's rows in `free`, so this counts those too.
  own_copy = step.title.size + pieces.sum(piece => bytes_per_text + size_of(piece))
  entry + values + bytes_for_time + own_copy
}

fn size_of(piece: Piece) -> Size {
  match piece {
    :words(text) | :blank(text) => text.size
  }
}
