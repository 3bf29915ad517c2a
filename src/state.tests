// These tests break each rule in `State.rules` on purpose. The mutations never do, so nothing else
// would notice if a rule were weakened or removed.
import sim
import tasks
import ./events { Report, Stop }
import ./example
import ./rollback
import ./run { Answer, Offer, Outcome, Rollback, Status }
import ./support/clock { minute }
import ./support/failover { backup, close, hosts, lag, promote, repoint, run_at }
import ./support/switchover {
  drop, finish, freeze, measure, reach, restore, rolling_back, spoiled, switch, switchover,
  switchover_at, unfreeze, verify,
}

// Returns the name of the first rule that this change breaks.
fn broken_rule(
  before: State,
  user_id: Str,
  role: Role,
  now: Moment,
  make_edit: fn(edit State, saved_state.Tx),
) -> Text? {
  var after = copy before, tx = saved_state.fake_tx(user_id, now, role.rank())
  make_edit(edit after, tx)
  saved_state.run_rules(before, after, edit tx)
  tx.broken_rule.map(rule => "{rule.text()}")
}

// The same for an edit that needs no Tx.
fn broken_as(user_id: Str, role: Role, before: State, make_edit: fn(edit State)) -> Text? {
  broken_rule(before, user_id, role, minute(0), (db, _) => make_edit(edit db))
}

// ## People

test "only a lead can set someone else's name" {
  expect broken_as("ann", :operator, State {}, db => db.names.put("ann", "Ann")) is none
  expect broken_as("bo", :operator, State {}, db => db.names.put("ann", "Ann"))
    == "only a lead can set someone else's name"
  expect broken_as("bo", :lead, State {}, db => db.names.put("ann", "Ann")) is none
}

test "nobody is given someone else's name, but people who share one may keep it" {
  var before = State {}
  for (id, name) in [("1", "ann"), ("2", "Ann"), ("3", "bo")] { before.names.put(id, name) }
  (id, name, is_fair) = each(
    ("4", "cy", true),
    ("4", "A nn", false),
    ("3", "ANN", false),
    ("3", "Bo", true),
    ("2", "ANN", true),
  )

  rule: Text = "nobody is given someone else's name"
  expect broken_as("lea", :lead, before, db => db.names.put(id, name))
    == if is_fair { none } else { some(rule) }
}

test "nobody is given a name with a flaw, but someone who has one may keep it" {
  var before = State {}
  before.names.put("1", "\u{202e}nna")
  (id, name, is_fair) = each(
    ("1", "\u{202e}nna", true),
    ("1", "nna\u{202e}", false),
    ("2", "\u{ad}", false),
    ("2", "bo", true),
  )

  rule: Text = "a new name can be seen, and has no hidden marks"
  expect broken_as("lea", :lead, before, db => db.names.put(id, name))
    == if is_fair { none } else { some(rule) }
}

test "an invitation is saved under its sender" {
  expect broken_as("lea", :lead, State {}, db => db.inviters.put("cy", "lea")) is none
  expect broken_as("lea", :lead, State {}, db => db.inviters.put("cy", "eve"))
    == "an invitation is saved under its sender"
}

// ## Drafts and runbooks

test "only a lead can change a draft" {
  draft = Private(leads, Draft { heading: Heading { title: "Failover" } })
  expect broken_as("lea", :lead, State {}, db => db.drafts.put("1", draft)) is none
  expect broken_as("ann", :operator, State {}, db => db.drafts.put("1", draft))
    == "only a lead can change a runbook"
}

test "a draft can't be saved for the whole team to read" {
  draft = Private(whole_team, example.failover())
  expect broken_as("lea", :lead, State {}, db => db.drafts.put("1", draft))
    == "a draft is saved for leads alone"
}

fn shorter_draft() -> Draft {
  var draft = example.failover()
  draft.steps.truncate(close)
  draft
}

fn first_version() -> Runbook {
  Runbook {
    procedure: example.failover().compiled(),
    source: example.failover(),
    version: 1,
    published_by: "lea",
    published_at: Moment.epoch(),
  }
}

// Returns the rule that's broken if `published` is saved as the first version of `source`.
fn broken_by_publishing(published: Procedure, source: Draft, role: Role = :lead) -> Text? {
  var before = State {}
  before.drafts.put("1", Private(leads, source))
  runbook = Runbook { ..first_version(), procedure: published, source }
  broken_as("lea", role, before, db => db.runbooks.put("1", runbook))
}

test "only a lead can publish a runbook" {
  source = example.failover()
  expect broken_by_publishing(source.compiled(), source) is none
  expect broken_by_publishing(source.compiled(), source, :operator)
    == "only a lead can change a runbook"
}

test "a step is published with all its blanks, checks and values" {
  var broken = example.failover().compiled()
  match each(0..12) {
    0 => broken.steps[close].blanks = ["Ticket"]  // Its instruction has more.
    1 => broken.steps[promote].checks = [backup]  // The lead ticked the lag too.
    2 => broken.steps[lag].good_for = 500
    3 => broken.steps[close].instruction = [:words(`Close {{Ticket}}`)]
    4 => broken.steps[close].command.clear()
    5 => broken.steps.truncate(close)
    6 => broken.steps[lag].fields.clear()
    7 => broken.steps[backup].fields[0].can_wait = true
    8 => broken.steps[hosts].fields[0].can_wait = true
    9 => broken.steps[close].is_point_of_no_return = true
    10 => broken.steps[close].undoes = repoint
    else => broken.steps.push(broken.steps[close])
  }

  expect broken_by_publishing(broken, example.failover())
    == "a step is published with all its blanks, checks and values"
}

test "a blank that's only in a command has to be listed too" {
  var source = example.failover()
  source.steps[close].details.instruction = "Close it."
  var published = source.compiled()
  expect broken_by_publishing(published, source) is none
  published.steps[close].blanks.clear()
  expect broken_by_publishing(published, source)
    == "a step is published with all its blanks, checks and values"
}

test "a published step needs only what comes before it" {
  var source = example.failover()
  var broken = source.compiled()
  match each(0..7) {
    0 => broken.steps[1].blanks.push("Timeline")  // This is recorded later.
    1 => broken.steps[3].checks = [2]  // This leaves out the check that records its Backup ID.
    2 => broken.steps[1].checks = [2]  // This check comes later.
    3 => broken.steps[1].checks = [0]  // This isn't a check.
    4 => broken.steps[4].fields = broken.steps[1].fields  // This would overwrite a check's value.
    5 => {
      broken.steps[2].checks = [1]
      broken.steps[4].checks = [2]  // This leaves out the check behind its check.
    }
    else => {
      source.steps.clear()
      broken.steps.clear()
    }
  }

  expect broken_by_publishing(broken, source) == "a published step needs only what comes before it"
}

test "a rollback step is published in its place, and needs only what's sure to be done" {
  var source = Draft { heading: Heading { title: "Switchover" }, steps: switchover() }
  expect broken_by_publishing(source.compiled(), source) is none
  match each(0..12) {
    10 => source.steps.swap(restore, unfreeze)  // A list is split by another.
    // A main step follows a rollback step.
    11 => source.steps.swap(finish, reach)
    way => source.steps = spoiled(way).0
  }

  expect broken_by_publishing(source.compiled(), source)
    == "a published step needs only what comes before it"
}

// ## Runs

// Returns the rule that's broken if `user_id` makes this edit to a State that has `saved` as run 1,
// and the example as runbook 1, with a shorter draft.
fn broken_by(
  saved: Run,
  user_id: Str,
  now: Moment,
  make_edit: fn(edit State, saved_state.Tx),
) -> Text? {
  var before = State {}
  before.drafts.put("1", Private(leads, shorter_draft()))
  before.runbooks.put("1", first_version())
  before.runbooks.put("retired", Runbook { ..first_version(), is_retired: true })
  before.add_run(saved_state.fake_tx("ann", minute(0), 0), "1", saved, free: none)
  broken_rule(before, user_id, :admin, now, make_edit)
}

// The same for an edit to the run itself, which is logged as it should be.
fn broken_in(saved: Run, user_id: Str, now: Moment, make_edit: fn(edit Run)) -> Text? {
  var edited = Run { ..saved, revision: 1 }
  edited.note_offer("ann", minute(0))  // as `add_run` does
  make_edit(edit edited)
  seen = Seen.of(Bookmark { id: "1", revision: 1 })
  event = event_for(saved, edited)
  broken_by(saved, user_id, now, (db, tx) => db.save_run(tx, seen, edited, event, note: ""))
}

// The rules only look at which step an event completes, and whether it starts a rollback.
fn event_for(saved: Run, edited: Run) -> Event {
  index = saved.position
  if saved.rollback is none and edited.rollback is not none {
    :rollback_started(Stop { index, title: "", answer: none })
  } else if edited.position != index {
    :completed(report_of(index))
  } else {
    :started
  }
}

fn report_of(index: Int, done_at: Moment? = none) -> Report {
  Report { index, title: "", instruction: "", command: "", done_at }
}

// Saves a truly stamped outcome of Ann's, without asking whether the step could have one.
fn stamp(edit run: Run, index: Int, at: Moment, has_passed: Bool = true) {
  run.outcomes[index] = Outcome { has_passed, by: "ann", at, used: run.values_in(run.steps[index]) }
}

// Completes the next step for Ann, without asking whether it's ready.
fn force_step(edit run: Run, at: Moment) {
  index = run.position
  stamp(edit run, index, at)
  for field in run.steps[index].fields { run.values[field.name] = "1" }
  run.position += 1
  run.offer = none
  if run.course().has(run.position) { return }
  run.status = if run.rollback is none { :finished(at) } else { :rolled_back(at) }
}

test "no step is completed with a stale check or an empty blank" {
  rule: Text = "no step is completed with a stale check or an empty blank"
  var failed = run_at(promote), outdated = run_at(promote)
  failed.fail_check(lag, "ann", minute(0))
  outdated.set_value("Replica", "db-3")

  expect broken_in(run_at(promote), "ann", minute(4), it => force_step(edit it, minute(4))) is none
  expect broken_in(run_at(promote), "ann", minute(5), it => force_step(edit it, minute(5))) == rule
  expect broken_in(run_at(promote), "ann", minute(-2), it => force_step(edit it, minute(-2)))
    == rule
  for unready in [failed, outdated, run_at(close)] {
    expect broken_in(unready, "ann", minute(1), it => force_step(edit it, minute(1))) == rule
  }
}

test "only its holder records anything in a run, and nobody reopens one" {
  rule: Text = "only its holder records anything in a run"
  ended = Run { ..run_at(lag), status: :abandoned(minute(0)) }
  expect broken_in(run_at(lag), "bo", minute(1), it => { it.status = :held("bo") }) is none
  expect broken_in(run_at(lag), "bo", minute(1), it => { it.status = :held("cy") }) == rule
  expect broken_in(run_at(lag), "bo", minute(1), it => { it.values["Ticket"] = "1" }) == rule
  expect broken_in(ended, "ann", minute(1), it => { it.status = :held("ann") }) == rule
}

test "a run keeps its steps, and takes them in order" {
  rule: Text = "a run keeps its steps, and takes them in order"
  expect broken_in(run_at(lag), "ann", minute(1), it => { it.position += each(-1, 2) }) == rule
  expect broken_in(run_at(lag), "ann", minute(1), it => it.steps[promote].checks.clear()) == rule
  expect broken_in(run_at(lag), "ann", minute(1), it => { it.status = :finished(minute(1)) })
    == rule
}

test "a run doesn't stay open after its last step" {
  var last = run_at(close)
  last.set_value("Ticket", "OPS-1")
  expect broken_in(last, "ann", minute(1), it => force_step(edit it, minute(1))) is none
  expect broken_in(last, "ann", minute(1), it => {
    force_step(edit it, minute(1))
    it.status = :held("ann")
  }) == "a run keeps its steps, and takes them in order"
}

test "a run can't move past a step with no outcome, or a check whose last try failed" {
  rule: Text = "a run moves on only when its step has just passed"
  var failed = run_at(lag)
  failed.fail_check(lag, "ann", minute(1))
  for saved in [run_at(hosts), run_at(repoint), failed] {
    expect broken_in(saved, "ann", minute(1), it => force_step(edit it, minute(1))) is none
    expect broken_in(saved, "ann", minute(1), it => { it.position += 1 }) == rule
  }
}

test "no step is undone, or recorded out of turn" {
  (rule, now) = (Text("no step is undone, or recorded out of turn"), minute(1))
  expect broken_in(run_at(promote), "ann", now, it => stamp(edit it, lag, now, has_passed: false))
    is none
  expect broken_in(run_at(promote), "ann", now, it => { _ = it.outcomes.swap_remove(lag) }) == rule

  (position, index, has_passed) = each(
    (lag, repoint, true),       // It's still to come.
    (lag, lag, true),           // It has passed, but the run hasn't moved on.
    (lag, hosts, true),         // It isn't a check, so it can't be repeated.
    (promote, promote, false),  // It isn't a check, so it can't fail.
    (repoint, lag, true),       // No remaining step relies on it.
  )
  expect broken_in(run_at(position), "ann", now, it => stamp(edit it, index, now, has_passed))
    == rule
}

test "no value is erased" {
  rule: Text = "no value is erased"
  expect broken_in(run_at(promote), "ann", minute(1), it => it.values.clear()) == rule
  expect broken_in(run_at(promote), "ann", minute(1), it => { _ = it.values.swap_remove("Lag") })
    == rule
}

test "a value isn't set ahead of its step, or without repeating its check" {
  (rule, now) = (Text("a value comes only from the step that records it"), minute(1))
  for name in ["Primary", "Ticket"] {
    expect broken_in(run_at(promote), "ann", now, it => { it.values[name] = "x" }) is none
  }

  for name in ["Backup ID", "Timeline", "Nonsense"] {
    expect broken_in(run_at(promote), "ann", now, it => { it.values[name] = "x" }) == rule
  }

  // It takes a pass of that very check.
  (index, has_passed) = (each(backup, lag), each(true, false))
  broken = broken_in(run_at(promote), "ann", now, it => {
    stamp(edit it, index, now, has_passed)
    it.values["Backup ID"] = "bk-9"
  })

  expect broken == if index == backup and has_passed { none } else { some(rule) }
}

test "a check can't be dated later, put in someone else's name, or credited to other values" {
  honest = Outcome { ..run_at(promote).outcomes[lag], at: minute(1) }
  expect broken_in(run_at(promote), "ann", minute(1), it => { it.outcomes[lag] = honest }) is none

  forged = each(
    Outcome { ..honest, at: minute(2) },
    Outcome { ..honest, by: "bo" },
    Outcome { ..honest, used: [] },
  )
  expect broken_in(run_at(promote), "ann", minute(1), it => { it.outcomes[lag] = forged })
    == "a step is stamped with who did it, and when"
}

// Ann is at the promotion, and here the lag check relies on the backup.
fn with_lag_behind_backup() -> Run {
  var run = run_at(promote)
  run.steps[lag].checks = [backup]
  run
}

test "a failure undermines just the checks that rely on it, until they're passed again" {
  (rule, now) = (Text("a failure undermines just the checks that rely on it"), minute(1))
  var run = with_lag_behind_backup()
  expect broken_in(run, "ann", now, it => it.fail_check(backup, "ann", now)) is none
  expect broken_in(run, "ann", now, it => stamp(edit it, backup, now, has_passed: false)) == rule
  expect broken_in(run, "ann", now, it => { it.undermined[lag] = backup }) == rule

  run.fail_check(backup, "ann", minute(0))
  run.complete(backup, ["bk-7"], "ann", minute(0))
  expect broken_in(run, "ann", now, it => it.complete(lag, ["1s"], "ann", now)) is none
  expect broken_in(run, "ann", now, it => it.undermined.clear()) == rule
  expect broken_in(run, "ann", now, it => force_step(edit it, now))
    == "no step is completed with a stale check or an empty blank"
}

test "a step's first offer is kept until the step is done" {
  (rule, now) = (Text("a step's first offer is kept until the step is done"), minute(1))
  first = Offer { to: "ann", at: minute(0), revision: 1, shown: ["db-1", "db-2", "bk-7"] }
  expect broken_in(run_at(promote), "ann", now, it => { it.offer = first }) is none

  forged: Offer? = each(
    none,
    some(Offer { ..first, to: "bo" }),
    some(Offer { ..first, at: now }),
    some(Offer { ..first, shown: [] }),
    some(Offer { ..first, revision: 2 }),  // This would keep the warning from showing.
  )
  expect broken_in(run_at(promote), "ann", now, it => { it.offer = forged }) == rule

  // A check isn't offered, and nor is a step with an empty blank or one that has just been done.
  expect broken_in(run_at(each(lag, close)), "ann", now, it => { it.offer = first }) == rule
  expect broken_in(run_at(promote), "ann", now, it => {
    force_step(edit it, now)
    it.offer = first
  }) == rule
}

test "only a run that doesn't keep its offers is caught up with its log, and only once" {
  var earlier = with_lag_behind_backup()
  earlier.keeps_offers_and_failures = false
  var caught_up = Run { ..earlier, keeps_offers_and_failures: true }
  caught_up.offer = Offer { to: "bo", at: minute(0), revision: 1 }
  caught_up.undermined[lag] = backup

  seen = Seen.of(Bookmark { id: "1", revision: 1 })
  keeps_offers_and_failures = each(true, false)
  var before = State {}
  before.runs.put("1", Private(whole_team, Run {
    ..earlier,
    revision: 1,
    keeps_offers_and_failures,
  }))

  broken = broken_rule(before, "ann", :operator, minute(1), (db, tx) => {
    db.save_run(tx, seen, caught_up, :started, note: "")
  })

  expect (broken is none) == not keeps_offers_and_failures

  expect broken_in(run_at(lag), "ann", minute(1), it => { it.keeps_offers_and_failures = false })
    == "a step's first offer is kept until the step is done"
}

test "a run starts empty, and is never deleted" {
  rule: Text = "a run starts empty, and is never deleted"
  halfway = run_at(promote)
  expect broken_by(halfway, "ann", minute(1), (db, _) => db.runs.remove("1")) == rule
  expect broken_by(halfway, "ann", minute(1), (db, tx) => db.add_run(tx, "2", halfway, free: none))
    == rule
}

test "a run starts as the published version that it names" {
  var started = Run { ..run_at(hosts), title: "Database failover" }
  expect broken_by(
    run_at(lag),
    "ann",
    minute(0),
    (db, tx) => db.add_run(tx, "2", started, free: none),
  ) is none

  match each(0..6) {
    0 => started.steps[promote].checks = [backup]
    1 => started.steps.truncate(close)
    2 => started.version = 2
    3 => started.title = "A harmless drill"
    4 => started.runbook_id = "retired"
    else => started.runbook_id = "unknown"
  }

  expect broken_by(
    run_at(lag),
    "ann",
    minute(0),
    (db, tx) => db.add_run(tx, "2", started, free: none),
  ) == "a run starts as the published version that it names"
}

test "a run can't come to name another runbook or version" {
  rule: Text = "a run keeps its steps, and takes them in order"
  expect broken_in(run_at(lag), "ann", minute(1), it => { it.runbook_id = "2" }) == rule
  expect broken_in(run_at(lag), "ann", minute(1), it => { it.version = 2 }) == rule
  expect broken_in(run_at(lag), "ann", minute(1), it => { it.title = "Drill" }) == rule
}

test "a run keeps its label and its start, and ends at the true time" {
  (rule, now) = (Text("a run keeps its steps, and takes them in order"), minute(1))
  expect broken_in(run_at(lag), "ann", now, it => { it.started_at = now }) == rule
  expect broken_in(run_at(lag), "bo", now, it => {
    it.status = :held("bo")
    it.label = "Billing"
  }) == rule

  expect broken_in(run_at(lag), "ann", now, it => { it.status = :abandoned(now) }) is none
  expect broken_in(run_at(lag), "ann", now, it => { it.status = :abandoned(minute(0)) })
    == "a run's end is stamped with the true time"
}

test "a published version is only replaced by a later one" {
  rule: Text = "a published version is only replaced by a later one"
  source = shorter_draft()
  shorter = Runbook {
    ..first_version(),
    procedure: source.compiled(),
    source,
    version: each(0, 1, 2),
  }

  expect broken_by(run_at(lag), "lea", minute(1), (db, _) => db.runbooks.put("1", shorter))
    == if shorter.version == 2 { none } else { some(rule) }
  expect broken_by(run_at(lag), "lea", minute(1), (db, _) => db.runbooks.remove("1")) == rule
}

test "what's published is the saved draft, and not a copy with a check unticked" {
  var source = shorter_draft()
  source.steps[promote].details.relies_on.clear()
  unticked = Runbook { ..first_version(), procedure: source.compiled(), source, version: 2 }
  expect broken_by(run_at(lag), "lea", minute(1), (db, _) => db.runbooks.put("1", unticked))
    == "a step is published with all its blanks, checks and values"
}

test "each change to a run is logged for good" {
  rule: Text = "each change to a run is logged for good"
  unlogged = Private(whole_team, Run { ..run_at(lag), status: :waiting, revision: each(1, 2) })
  expect broken_by(run_at(lag), "ann", minute(1), (db, _) => db.runs.put("1", unlogged)) == rule
  expect broken_by(run_at(lag), "ann", minute(1), (db, _) => db.log.remove(("1", 1))) == rule
}

test "no entry is logged without its change, or under another time" {
  rule: Text = "a log entry is for a change that's being made"
  entry = Entry { by: "ann", at: minute(1), event: :handed_over(none), note: "" }
  for key in [(Text("1"), 0), (Text("1"), 2), (Text("2"), 1)] {
    expect broken_by(
      run_at(lag),
      "ann",
      minute(1),
      (db, _) => db.log.put(key, Private(whole_team, entry)),
    ) == rule
  }

  now = minute(each(1, 2))
  broken = broken_by(run_at(lag), "ann", now, (db, _) => {
    db.runs.put("1", Private(whole_team, Run { ..run_at(lag), status: :waiting, revision: 2 }))
    db.log.put(("1", 2), Private(whole_team, entry))
  })

  expect broken == if now == entry.at { none } else { some(rule) }
}

fn broken_from_screen(revision: Int) -> Text? {
  seen = Seen.of(Bookmark { id: "1", revision })
  put_down = Run { ..run_at(lag), status: :waiting, revision: 1 }
  broken_by(run_at(lag), "ann", minute(1), (db, tx) => {
    db.save_run(tx, seen, put_down, :handed_over(none), note: "")
  })
}

test "nothing is saved for a screen that's out of date, even if its mutation doesn't check" {
  expect broken_from_screen(1) is none
  expect broken_from_screen(2) == "each change to a run is logged for good"

  // Its place in the log is taken, so this one panics before the rules are reached.
  sim.allow_panics(1)
  expect tasks.isolated(() => broken_from_screen(0)) fails e and "{e}" == "the work panicked"
}

// ## Rollbacks

test "a run doesn't go on from its last main step to its rollback steps" {
  now = minute(1)
  expect broken_in(switchover_at(finish), "ann", now, it => force_step(edit it, now)) is none
  expect broken_in(switchover_at(finish), "ann", now, it => {
    force_step(edit it, now)
    it.status = :held("ann")
  }) == "a run keeps its steps, and takes them in order"
}

// Starts a rollback without asking whether it may.
fn force_rollback(edit run: Run, answer: Answer?, position: Size) {
  run.rollback = Rollback { stopped_at: run.position, answer, shown: run.offer?.shown else [] }
  run.position = position
  run.offer = none
}

const fair_start: Text = "a rollback starts only where it may, and never changes"

test "a rollback starts at its first step, with the answer that's needed, and short of a point of no return" {
  (from, answer, to, is_fair) = each<(Int, Answer?, Int, Bool)>(
    (drop, :not_carried_out, reach, true),
    (switch, :not_carried_out, unfreeze, true),
    (measure, none, unfreeze, true),
    (drop, :may_have_been, reach, false),          // It covers a point of no return.
    (finish, :not_carried_out, reach, false),      // So does this.
    (drop, none, reach, false),                    // The step has been offered.
    (measure, :not_carried_out, unfreeze, false),  // This one hasn't.
    (freeze, :not_carried_out, unfreeze, false),   // It has no steps.
    (drop, :not_carried_out, restore, false),      // It skips one.
    (switch, :not_carried_out, reach, false),      // That step isn't covered.
  )

  expect broken_in(switchover_at(from), "ann", minute(1), it => force_rollback(edit it, answer, to))
    == if is_fair { none } else { some(fair_start) }
}

test "a rollback isn't started by someone else, or as if the run had stopped elsewhere" {
  expect broken_in(switchover_at(measure), "bo", minute(1), it => {
    force_rollback(edit it, none, unfreeze)
    it.status = :held("bo")
  }) == "only its holder records anything in a run"

  expect broken_in(switchover_at(drop), "ann", minute(1), it => {
    it.position = measure
    force_rollback(edit it, :not_carried_out, unfreeze)
  }) == fair_start
}

test "a rollback keeps the values that its unfinished step was first offered with" {
  expect broken_in(switchover_at(switch), "ann", minute(1), it => {
    it.offer = none
    force_rollback(edit it, :may_have_been, reach)
  }) == fair_start
}

test "a rollback isn't called off, or given another answer" {
  started = rolling_back(switch, :may_have_been).rollback else never
  changed: Rollback? = each(none, some(Rollback { ..started, answer: :not_carried_out }))
  expect broken_in(rolling_back(switch, :may_have_been), "ann", minute(1), it => {
    it.rollback = changed
  }) == fair_start
}

test "a run is called rolled back just when its last rollback step is completed" {
  (rule, now) = (Text("a run keeps its steps, and takes them in order"), minute(1))
  (first, last) = (rolling_back(drop, :not_carried_out), rolling_back(measure, none))
  expect broken_in(each(first, last), "ann", now, it => force_step(edit it, now)) is none
  expect broken_in(first, "ann", now, it => { it.position = unfreeze }) == rule
  expect broken_in(last, "ann", now, it => { it.status = :rolled_back(now) }) == rule
  for (saved, status) in [
    (first, Status.rolled_back(now)),
    (last, Status.finished(now)),
    (last, Status.held("ann")),
    (switchover_at(finish), Status.rolled_back(now)),
  ] {
    expect broken_in(saved, "ann", now, it => {
      force_step(edit it, now)
      it.status = status
    }) == rule
  }
}

test "once a rollback has started, a main step is only recorded by repeating a check that it needs" {
  (saved, now) = (rolling_back(drop, :not_carried_out), minute(1))
  expect broken_in(saved, "ann", now, it => stamp(edit it, verify, now)) is none
  expect broken_in(
    saved,
    "ann",
    now,
    it => stamp(edit it, each(measure, switch, drop, finish), now),
  ) == "no step is undone, or recorded out of turn"
  expect broken_in(rolling_back(switch, :not_carried_out), "ann", now, it => {
    it.values["Timeline"] = "7"
  }) == "a value comes only from the step that records it"
}

// ## Steps' times

// Returns the rule that's broken if Ann saves this change at minute 4, after the `earlier` events,
// each of which has the minute that it was recorded in.
fn broken_by_logging(saved: Run, earlier: [(Event, Int)], edited: Run, event: Event) -> Text? {
  var before = State {}
  before.runs.put("1", Private(whole_team, Run { ..saved, revision: earlier.size }))
  for i, (past, at) in earlier {
    entry = Entry { by: "ann", at: minute(at) + 30s, event: past, note: "" }
    before.log.put(("1", i + 1), Private(whole_team, entry))
  }

  seen = Seen.of(Bookmark { id: "1", revision: earlier.size })
  broken_rule(before, "ann", :operator, minute(4), (db, tx) => {
    db.save_run(tx, seen, edited, event, note: "")
  })
}

fn with_next_step_done(take run: Run, given: Moment?) -> Run {
  index = run.position
  force_step(edit run, minute(4))
  run.outcomes[index].done_at = given
  run
}

fn broken_by_giving(position: Int, earlier: [(Event, Int)], given: Moment) -> Text? {
  edited = with_next_step_done(run_at(position), given)
  broken_by_logging(run_at(position), earlier, edited, :completed(report_of(position, given)))
}

test "a given time is neither in the future nor too early, and isn't for a check" {
  rule: Text = "a given time is neither in the future nor too early"
  stop = Stop { index: promote, title: "", answer: none }
  cases: List<(List<(Event, Int)>, Int)> = [
    ([], 0),
    ([(:completed(report_of(lag)), 1), (:repeated(report_of(lag)), 3), (:handed_over(none), 3)], 1),
    ([(:completed(report_of(hosts)), 0), (:completed(report_of(lag, minute(2))), 3)], 2),
    ([(:completed(report_of(lag)), 1), (:rollback_started(stop), 3)], 3),
  ]

  (earlier, first) = cases[each(0..4)]
  for given in [minute(first), minute(4)] {
    expect broken_by_giving(promote, earlier, given) is none
    expect broken_by_giving(lag, earlier, given) == rule
  }

  for given in [minute(first) - 1ms, minute(4) + 1ms] {
    expect broken_by_giving(promote, earlier, given) == rule
  }
}

test "the log has each step, its given time and a rollback's start" {
  rule: Text = "the log has each step, its given time and a rollback's start"
  (saved, given) = (run_at(promote), minute(1))
  (plain, timed) = (with_next_step_done(saved, none), with_next_step_done(saved, given))
  var repeated = copy saved
  repeated.complete(lag, ["1s"], "ann", minute(4), given)

  expect broken_by_logging(saved, [], timed, :completed(report_of(promote, given))) is none
  expect broken_by_logging(saved, [], timed, :completed(report_of(promote))) == rule
  expect broken_by_logging(saved, [], plain, :completed(report_of(promote, given))) == rule
  expect broken_by_logging(saved, [], plain, :completed(report_of(lag))) == rule
  expect broken_by_logging(saved, [], plain, :repeated(report_of(promote))) == rule
  expect broken_by_logging(saved, [], saved, :completed(report_of(promote))) == rule
  expect broken_by_logging(saved, [], saved, :repeated(report_of(lag, given))) == rule
  expect broken_by_logging(saved, [], repeated, :repeated(report_of(lag))) == rule

  var rolling_back = run_at(repoint)
  rollback.start(edit rolling_back, none)
  started = Event.rollback_started(Stop { index: repoint, title: "", answer: none })
  expect broken_by_logging(run_at(repoint), [], rolling_back, started) is none
  expect broken_by_logging(run_at(repoint), [], rolling_back, :abandoned) == rule
  expect broken_by_logging(saved, [], saved, started) == rule
}

test "a given time isn't changed, taken away or added afterwards" {
  saved = with_next_step_done(run_at(promote), minute(1))
  (index, given) = each((promote, some(minute(2))), (promote, none), (hosts, some(minute(0))))
  now = saved.outcomes[index].at  // At any later time, its stamp would give the edit away too.
  expect broken_in(saved, "ann", now, it => { it.outcomes[index].done_at = given })
    == "no step is undone, or recorded out of turn"
}
