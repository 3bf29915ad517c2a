// One run of a runbook: what's saved of it, and where it stands. The parts in run/ judge its checks
// and offers, and record its steps. They're given the time.
import calls
import unicode
import server/store
import ../share/blanks { Piece }
import ../share/places
import ../share/recording { Typed }
import ./emptiness { is_empty_value }
import ./procedure { Field, Step }
import ./run_rules

part run/freshness, run/offers, run/recording

// A run has room for only one holder, whose user id this is.
pub type Status = held(Text) | waiting | finished(Moment) | abandoned(Moment) | rolled_back(Moment)

pub type Value = Text where not it.is_blank()

// `at` is when it was recorded, and `used` has what was in each of the step's blanks then.
// `done_at` is when the holder said that they did the step, if they did say.
pub data Outcome {
  has_passed: Bool,
  by: Text,
  at: Moment,
  used: List<Value?>,
  done_at: Moment? = none,
}

// Who was first free to carry a step out, when, and at which of the run's revisions. `shown` has
// what was in each of its blanks then. Only a rollback needs that, so it's no matter that an offer
// from before there were rollbacks has it empty.
pub data Offer { to: Text, at: Moment, revision: Int, shown: List<Value?> = [] }

// What the holder says of a step that has been offered, when they start a rollback.
pub type Answer = not_carried_out | may_have_been

// `stopped_at` is the main step that was next. There's an answer just if that had been offered, and
// `shown` is from that offer.
pub data Rollback { stopped_at: Size, answer: Answer?, shown: List<Value?> }

// How many of the main steps it covers.
pub fn Rollback.covered(self) -> Int {
  if @answer is some(:may_have_been) { @stopped_at + 1 } else { @stopped_at }
}

pub fn Rollback.includes(self, step: Step) -> Bool {
  step.undoes is some(main) and main < @covered()
}

pub data Run {
  runbook_id: Text,
  version: Int,
  title: Text,
  label: Text,
  steps: List<Step>,
  started_at: Moment,
  status: Status,
  position: Size = 0,  // The next step's index. A rollback jumps to its first step.
  outcomes: Map<Int, Outcome> = Map(),  // The latest for each step, by its index.
  values: Map<Text, Value> = Map(),
  revision: Int = 0,  // This goes up with every change that's saved.

  // The checks that haven't been passed since one behind them failed, each with the one that did.
  undermined: Map<Int, Int> = Map(),
  offer: Offer? = none,  // This is for the next step, once that has been offered.

  // This is false if the run was last saved before runs kept `undermined` and `offer`. Those are
  // then only in its log (recall.stet).
  keeps_offers_and_failures: Bool = false,
  rollback: Rollback? = none,
}

pub Run is store.Row { keeps_offers_and_failures as "is_tracked" }

// Which run a screen is showing, and how many changes it had had by then.
pub data Bookmark { id: Text, revision: Int }

// ## Where a run stands

// Whether the run has to complete this step before it ends, or has done so.
pub fn Run.is_due(self, step: Step) -> Bool {
  if @rollback is some(rollback) { rollback.includes(step) } else { step.undoes is none }
}

pub fn Run.is_done(self, index: Int) -> Bool {
  index < @position and (index < (@rollback?.stopped_at else @position) or @is_due(@steps[index]))
}

// Whether the step is done, or is covered by a rollback as if it were.
pub fn Run.has_reached(self, index: Int) -> Bool {
  @is_done(index) or index < (@rollback?.covered() else 0)
}

// The time that's shown for a completed step. A check has none, since it can be repeated.
pub fn Run.done_at(self, index: Int) -> Moment? {
  if @steps[index].is_check() { return none }
  @outcomes.get(index).map(it => it.done_at else it.at)
}

pub fn Run.number(self, index: Int) -> Text { procedure.number(@steps, index) }

pub fn Run.number_and_title(self, index: Int) -> Text {
  places.number_and_title(@number(index), @steps[index].title)
}

// Such as "4 of 6", or in a rollback, "5.2 (2 of 3)".
pub fn Run.place(self) -> Text {
  course = @course()
  progress = "{course.count(index => index <= @position)} of {course.size}"
  if @rollback is none or not course.has(@position) {
    progress
  } else {
    "{@number(@position)} ({progress})"
  }
}

// The indexes of the steps that are due, in order.
pub fn Run.course(self) -> List<Int> {
  List.filled_by(@steps.size, index => index).filter(index => @is_due(@steps[index]))
}

// Whether a step that's still to do relies on this check.
pub fn Run.still_needs(self, index: Int) -> Bool {
  @steps[@position..].any(step => @is_due(step) and step.checks.has(index))
}

pub fn Run.ended_at(self) -> Moment? {
  match @status {
    :finished(at) | :abandoned(at) | :rolled_back(at) => at
    :held(_) | :waiting => none
  }
}

pub fn Run.fill(self, pieces: [Piece]) -> Text { blanks.filled(pieces, name => @values.get(name)) }

pub fn Run.values_in(self, step: Step) -> List<Value?> {
  step.blanks.map(name => copy @values.get(name))
}
