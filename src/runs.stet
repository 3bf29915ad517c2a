// Starting a run, and showing where it stands.
import calls { Seen }
import server/backend { After, Now, Tx, User }
import ../share/recording { Label }
import ./access
import ./account
import ./events { ValueChange }
import ./procedure { Step }
import ./rollback { Plan }
import ./room
import ./run { Bookmark, Freshness, Run, Status }
import ./state { State }

// A run's status as the user sees it. `held_by` has a colleague's name.
pub type Standing =
  | mine
  | held_by(Text)
  | waiting
  | finished(Moment)
  | abandoned(Moment)
  | rolled_back(Moment)

// Who last did a step, by name, and when.
pub data Stamp { by: Text, at: Moment }

pub data ShownStep {
  key index: Int,
  number: Text,
  step: Step,
  is_done: Bool,
  is_reached: Bool,  // It's done, or a rollback covers it as if it were.
  stamp: Stamp?,
  done_at: Moment?,  // Its time, if it's done and isn't a check.
  freshness: Freshness,
  is_still_needed: Bool,
  changes: List<ValueChange>,  // What has changed in it since, if it's reached and isn't a check.
}

// Who the next step was first offered to, by name, and when. If it's in doubt, everyone is warned.
pub data ShownOffer { to: Text, at: Moment, is_in_doubt: Bool }

pub data ShownRun {
  bookmark: Bookmark,
  runbook_id: Text,
  version: Int,
  title: Text,
  label: Text,
  started_at: Moment,
  standing: Standing,
  position: Int,
  place: Text,
  has_rollback: Bool,  // This stays true once the run has ended.
  course: List<Int>,   // The steps that are due, by their indexes.
  steps: List<ShownStep>,
  values: Map<Text, Text>,
  offer: ShownOffer?,
  plans: List<Plan>,  // There's one for each way that the user could start a rollback.
  now: Moment,        // The page counts down from this, since a device's own clock may be wrong.
}

// `version` is the one that the operator was reading. Measuring the room needs a port, which a
// transaction can't use, so Start's `save` is the transaction.
export mutation start(
  _: User,
  runbook_id: Text,
  version: Seen<Int>,
  label: Label,
) -> After<Start, Text> {
  After(Start { runbook_id, version, label, free: room.free() })
}

data Start { runbook_id: Text, version: Seen<Int>, label: Label, free: Int? }

Start is backend.Change {
  fn save(self, user: User, edit db: State, edit tx: Tx) -> Text {
    runbook =
      access.runbook(db, user, @runbook_id) else fail calls.not_found("There's no such runbook.")
    if runbook.is_retired { fail calls.invalid("This runbook has been retired.") }
    @version.check_unchanged(
      runbook.version,
      "Version {runbook.version} has just been published. Read it before you start.",
    )

    id = tx.new_id()
    started = Run {
      runbook_id: @runbook_id,
      version: runbook.version,
      title: runbook.procedure.heading.title,
      label: @label.trim(),
      steps: runbook.procedure.steps,
      started_at: tx.now,
      status: :held(user.id),
    }

    db.add_run(tx, id, started, @free)
    id
  }
}

export query show(user: User, db: State, now: Now, id: Text) -> ShownRun {
  saved = access.any_run(db, user, id)
  ShownRun {
    bookmark: Bookmark { id, revision: saved.revision },
    runbook_id: saved.runbook_id,
    version: saved.version,
    title: saved.title,
    label: saved.label,
    started_at: saved.started_at,
    standing: standing(db, user, saved.status),
    position: saved.position,
    place: saved.place(),
    has_rollback: saved.rollback is not none,
    course: saved.course(),
    steps: List.filled_by(saved.steps.size, index => shown_step(db, saved, index, now)),
    values: Map.of(saved.values.keys(), name => (name, Text(saved.values[name]))),
    offer: saved.offer.map(it => ShownOffer {
      to: account.name_of(db, it.to),
      at: it.at,
      is_in_doubt: saved.is_in_doubt(now),
    }),
    plans: if access.holds(user, saved.status) { rollback.plans(saved) } else { [] },
    now,
  }
}

fn shown_step(db: State, saved: Run, index: Int, now: Moment) -> ShownStep {
  ShownStep {
    index,
    number: saved.number(index),
    step: saved.steps[index],
    is_done: saved.is_done(index),
    is_reached: saved.has_reached(index),
    stamp: saved.outcomes.get(index).map(it => Stamp { by: account.name_of(db, it.by), at: it.at }),
    done_at: saved.done_at(index),
    freshness: saved.freshness(index, now),
    is_still_needed: saved.ended_at() is none and saved.still_needs(index),
    changes: changes_since(saved, index),
  }
}

// The values in a step's instruction and command that have changed since it was completed. For one
// that a rollback only covers, that's since it was first offered.
fn changes_since(saved: Run, index: Int) -> List<ValueChange> {
  // No change to what a completed step was done with goes untold.
  claim if saved.is_done(index) and not saved.steps[index].is_check() {
    every i, name in saved.steps[index].blanks {
      spec (was, now) = (saved.outcomes[index].used[i], saved.values[name])
      was == now or result.has(ValueChange { name, was, now })
    }
  }

  step = saved.steps[index]
  if step.is_check() or not saved.has_reached(index) { return [] }
  used = if saved.is_done(index) {
    saved.outcomes[index].used
  } else {
    saved.rollback?.shown else never
  }

  var changes = List<ValueChange>()
  for i, name in step.blanks {
    now = saved.values[name]
    if used[i] != now { changes.push(ValueChange { name, was: used[i], now }) }
  }

  changes
}

pub fn standing(db: State, user: User, status: Status) -> Standing {
  match status {
    :held(holder) => if access.holds(user, status) {
      :mine
    } else {
      :held_by(account.name_of(db, holder))
    }
    :waiting => :waiting
    :finished(at) => :finished(at)
    :abandoned(at) => :abandoned(at)
    :rolled_back(at) => :rolled_back(at)
  }
}
