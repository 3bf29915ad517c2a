// What the server saves, and the rules that it follows. Rows are held in memory, and each change is
// synced to a log on disk before the reply is sent.
import calls
import calls { Seen }
import system
import server/members
import server/private_rows { Private }
import server/saved_state
import server/store
import ../share/writing { DraftStep, Heading }
import ./events { Entry, Event }
import ./log_rules
import ./people_rules
import ./procedure { Procedure }
import ./room
import ./roles { Role }
import ./run { Bookmark, Run }
import ./run_rules
import ./runbook_rules
import ./time_rules

// A form shows the message that follows each `where`.
pub type UserName = Text
  where not it.is_blank() and it.char_count() <= 100, "Enter a name of up to 100 characters."

// A private row's owner says who may read it: leads and admins, or everyone who is signed in.
pub const leads = "leads"
pub const whole_team = "team"

pub data Draft { heading: Heading, steps: List<DraftStep> = [] }

pub fn Draft.compiled(self) -> Procedure { procedure.compile(@heading, @steps) }

// The latest published version.
pub data Runbook {
  procedure: Procedure,
  source: Draft,  // What the draft goes back to if its changes are discarded.
  version: Int,
  published_by: Text,
  published_at: Moment,
  is_retired: Bool = false,
}

pub type Runs = store.Table<Text, Private<Run>, store.InMemory, RunIndexes>

// Each run is in one of the first two, by when it started or by when it ended.
pub data RunIndexes {
  under_way: store.Index<Moment>,
  ended: store.Index<Moment>,
  set_aside: store.Index<Text>,  // This adds up the room that the team's runs may still need.
}

pub RunIndexes is store.Indexes<Text, Private<Run>> {
  fn add_keys(edit self, _id: Text, stored: Private<Run>) {
    saved = stored.read_for_index(@ended)
    if saved.ended_at() is some(at) { return @ended.add(at) }
    @under_way.add(saved.started_at)
    @set_aside.add_amount(whole_team, room.to_finish(saved))
  }
}

pub type State {
  // By user id. Show these to others, and not email addresses.
  pub names: store.Table<Text, UserName> = store.Table(),

  // Who last invited each person, by user id. An invitation from before senders were saved has no
  // row.
  pub inviters: store.Table<Text, Text> = store.Table(),
  pub drafts: store.Table<Text, Private<Draft>> = store.Table(),  // by runbook id
  pub runbooks: store.Table<Text, Runbook> = store.Table(),
  pub readonly runs: Runs = store.Table(),  // Mutations go through `add_run` and `save_run`.

  // The key is the run's id, and the revision that the entry brought it to.
  pub readonly log: store.Table<(Text, Int), Private<Entry>> = store.Table(),
}

pub State is store.Tables

// Saves a new run along with the first entry in its log. `free` is from `room.free`.
pub fn State.add_run(edit self, tx: saved_state.Tx, id: Str, take started: Run, free: Int?) {
  claim (old @runs).row(id) is none

  if @runs.has(id) { panic("a new run's id is never in use") }
  set_aside = @runs.sum_by(it => it.set_aside, whole_team)
  if free is some(bytes) and set_aside + room.to_finish(started) > bytes {
    fail calls.invalid(
      "This site has no room for another run. Those that are under way can go on. "
        + "Finish or abandon some, or ask whoever hosts it to make room."
    )
  }

  started.revision = 1
  started.keeps_offers_and_failures = true
  started.note_offer(tx.user_id, tx.now)
  entry = Entry { by: tx.user_id, at: tx.now, event: :started, note: "" }
  @log.insert((id, started.revision), Private(whole_team, entry))
  @runs.insert(id, Private(whole_team, started))
}

// Saves a change to a run along with the entry that says what happened.
//
// The change is saved as the revision after the one that the caller's screen showed, and `rules`
// only accepts the one after the revision that's saved. So a mutation that doesn't refuse an
// out-of-date screen can't be proved, and saves nothing for one.
//
// Each mutation proves its own edit fair, which keeps the proof for the whole server short. For
// that it has to `require user.id == tx.user_id`, which the server library sees to.
pub fn State.save_run(
  edit self,
  tx: saved_state.Tx,
  seen: Seen<Bookmark>,
  take changed: Run,
  take event: Event,
  note: Str,
) {
  proved require @run(seen.value.id) is some(saved)
    and run_rules.is_fair_edit(saved, changed, tx.user_id, tx.now)
  proved require @run(seen.value.id) is some(saved)
    and time_rules.is_fair_entry(event, saved, changed, @history(seen.value.id), tx.now)
  claim (old self).run(seen.value.id) is some(before)
    and @run(seen.value.id) is some(after)
    and run_rules.obeys_all(before, after, tx)
  claim (old self).run(seen.value.id) is some(before)
    and @run(seen.value.id) is some(after)
    and time_rules.is_fair_entry(event, before, after, (old self).history(seen.value.id), tx.now)
  claim @log.differs_only_at(old @log, (seen.value.id, seen.value.revision + 1))
  claim (old @log).row((seen.value.id, seen.value.revision + 1)) is none
  claim @log.row((seen.value.id, seen.value.revision + 1))?.read(private_rows.read_as(whole_team))
      is some(logged)
    and logged.by == tx.user_id
    and logged.at == tx.now
    and identical(logged.event, event)
  claim @runs.differs_only_at(old @runs, seen.value.id)
  claim @run(seen.value.id)?.revision == seen.value.revision + 1

  changed.revision = seen.value.revision + 1
  changed.note_offer(tx.user_id, tx.now)
  entry = Entry { by: tx.user_id, at: tx.now, event, note: note.trim() }
  @log.insert((seen.value.id, changed.revision), Private(whole_team, entry))
  @runs.put(seen.value.id, Private(whole_team, changed))
}

pub spec fn State.run(self, id: Str) -> Run? {
  @runs.row(id)?.read(private_rows.read_as(whole_team))
}

pub spec fn State.history(self, id: Str) -> List<Entry> {
  time_rules.history(self, id, private_rows.read_as(whole_team))
}

pub const database = saved_state.Database<State>.new()

// Users sign in with an email address that they've shown is theirs. Their session is in a cookie.
pub const store_options: saved_state.Options = saved_state.Options {
  members: members.Options {
    token_transport: :cookie,
    names: :confirmed_emails,
    // So that an admin who leaves can be removed by another. Any admin can then demote or disable
    // the rest.
    top_role: Role.admin.rank(),
  },
  // Otherwise someone who had started enough runs in a day couldn't finish any of them.
  max_idempotency_keys_per_caller: system.no_limit,
}

pub State is saved_state.Stored {
  keeps_members = true
  keeps_jobs = true
  staff_role = Role.lead.rank()  // The lowest rank for an export that takes `Staff`.

  // This runs after every change, whichever mutation or job made it. If a rule is broken, nothing
  // is saved. Each `proved require` in these files also has `stet prove` show that no mutation
  // breaks it.
  fn rules(before: State, after: State, edit tx: saved_state.Tx) {
    // A new table won't compile until it's listed here, as a reminder to give it rules.
    State { names: _, inviters: _, drafts: _, runbooks: _, runs: _, log: _ } = after

    reader = private_rows.read_as(whole_team)
    people_rules.keep(before, after, edit tx)
    runbook_rules.keep(before, after, private_rows.read_as(leads), edit tx)
    run_rules.keep(before, after, reader, edit tx)
    log_rules.keep(before, after, reader, edit tx)
    time_rules.keep(before, after, reader, edit tx)

    // A function only passes those lines on to its callers, the mutations, if it has one itself.
    proved require true
  }
}
