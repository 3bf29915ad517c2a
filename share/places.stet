// Where a step stands in its runbook. The main steps come first, and then the rollback steps in the
// order that a rollback takes them: the last main step's list, then that of the one before, and so
// on. A rollback step `undoes` the main step with that index.

// The second of step 5's rollback steps is "5.2". `undone_by` gives any step's `undoes`.
pub fn number(index: Int, undone_by: fn(Int) -> Int?) -> Text {
  main = undone_by(index) else return main_number(index)
  var first = index
  while first > 0 and undone_by(first - 1) == main { first -= 1 }
  "{main_number(main)}.{index - first + 1}"
}

// This is for a log's entry, which has no steps to go by. Elsewhere, use `number`.
pub fn main_number(index: Int) -> Text { "{index + 1}" }

// How a sentence names a step, after the word "step", as in "Step 4, Promote the replica".
pub fn number_and_title(number: Str, title: Str) -> Text { "{number}, {title}" }

// Whether a step may use the values and the check of one that comes before it.
pub table may_use(undoes: Int?, source: Int, source_undoes: Int?) -> Bool {
  none       | _ | none        => true
  none       | _ | some(_)     => false
  some(main) | _ | none        => source <= main
  some(main) | _ | some(other) => other == main
}
