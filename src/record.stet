// What the holder of a run records in it.
import calls { Seen }
import unicode
import server/backend { Tx, User }
import ../share/recording { Note, Typed }
import ./access
import ./emptiness { check_reason }
import ./events { Event, Reading, Report, Stop, ValueChange }
import ./rollback
import ./run { Answer, Bookmark, Run }
import ./run_rules
import ./state { State }
import ./step_time

// `values` has a text for each of the step's fields. `done_at` is taken to the minute.
export mutation complete(
  user: User,
  edit db: State,
  edit tx: Tx,
  seen: Seen<Bookmark>,
  index: Int,
  values: List<Typed>,
  note: Note,
  done_at: Moment? = none,
) {
  require user.id == tx.user_id

  var held = access.held_run(db, user, seen)
  is_repeat = index < held.position
  spec found = held
  given = done_at.map(it => it.round_down(1m))
  held.complete(index, values, user.id, tx.now, given)
  if given is some(at) {
    step_time.check(at, held, index, access.entries(db, user, seen.value.id), tx.now)
  }

  proof run_rules.stays_fair(db.run(seen.value.id) else found, found, held, user.id, tx.now)
  readings = held.steps[index].fields.map(field => Reading {
    name: field.name,
    text: held.values.get(field.name),
  })

  report = Report { ..report_on(held, index), readings, done_at: given }
  event: Event = if is_repeat { :repeated(report) } else { :completed(report) }
  db.save_run(tx, seen, held, event, note)
}

export mutation fail_check(
  user: User,
  edit db: State,
  edit tx: Tx,
  seen: Seen<Bookmark>,
  index: Int,
  note: Note,
) {
  require user.id == tx.user_id

  var held = access.held_run(db, user, seen)
  held.fail_check(index, user.id, tx.now)
  check_reason(note, "Say what went wrong.")
  event = Event.failed(report_on(held, index))
  db.save_run(tx, seen, held, event, note)
}

export mutation set_value(
  user: User,
  edit db: State,
  edit tx: Tx,
  seen: Seen<Bookmark>,
  name: Text,
  text: Typed,
) {
  require user.id == tx.user_id

  var held = access.held_run(db, user, seen)
  change = ValueChange { name, was: held.values.get(name), now: unicode.trim(text) }
  held.set_value(name, text)
  db.save_run(tx, seen, held, :value_set(change), note: "")
}

// `answer` is about the next step, if that has been offered. This needs no free room, since a run's
// start set that aside.
export mutation roll_back(
  user: User,
  edit db: State,
  edit tx: Tx,
  seen: Seen<Bookmark>,
  answer: Answer?,
  note: Note,
) {
  require user.id == tx.user_id

  var held = access.held_run(db, user, seen)
  stop = Stop { index: held.position, title: held.steps[held.position].title, answer }
  rollback.start(edit held, answer)
  check_reason(note, "Say why you're rolling it back.")
  db.save_run(tx, seen, held, :rollback_started(stop), note)
}

export mutation abandon(user: User, edit db: State, edit tx: Tx, seen: Seen<Bookmark>, note: Note) {
  require user.id == tx.user_id

  var held = access.held_run(db, user, seen)
  check_reason(note, "Say why you're abandoning it.")
  held.status = :abandoned(tx.now)
  db.save_run(tx, seen, held, :abandoned, note)
}

fn report_on(held: Run, index: Int) -> Report {
  step = held.steps[index]
  Report {
    index,
    title: step.title,
    instruction: held.fill(step.instruction),
    command: held.fill(step.command),
    rollback_number: step.undoes.map(_ => held.number(index)),
  }
}
