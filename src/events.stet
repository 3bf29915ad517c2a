// What a run's log holds. People are named by their user ids.
import ./run { Answer }

// `text` is none for a value that was left empty.
pub data Reading { name: Text, text: Text? }

// A step as the operator was shown it, with its blanks filled, and the values that they recorded.
pub data Report {
  index: Int,
  title: Text,
  instruction: Text,
  command: Text,
  readings: List<Reading> = [],
  rollback_number: Text? = none,  // Only a rollback step has this.
  done_at: Moment? = none,        // When the operator said that they did it, if they did say.
}

pub data ValueChange { name: Text, was: Text?, now: Text }

// The main step that was next when a rollback started, and what the holder said of it.
pub data Stop { index: Int, title: Text, answer: Answer? }

pub type Event =
  | started
  | completed(Report)
  | repeated(Report)
  | failed(Report)
  | value_set(ValueChange)
  | handed_over(to: Text?)
  | took_over(previous: Text?)
  | abandoned
  | rollback_started(Stop)

pub data Entry { by: Text, at: Moment, event: Event, note: Text }
