// Who may see and do what. Queries and mutations get their rows from these functions, and don't
// test the user themselves.
import calls { Seen }
import server/backend { Staff, User }
import server/members { Member }
import server/private_rows { Private }
import ./account
import ./events { Entry }
import ./recall
import ./roles { Role }
import ./run { Bookmark, Run, Status }
import ./state { Draft, Runbook, State }

pub fn may_write(user: User) -> Bool { user.role >= Role.lead.rank() }

pub fn check_may_write(user: User) {
  if not may_write(user) { fail calls.forbidden("Only a lead can write runbooks.") }
}

// This is the only way for a query or a mutation to look inside a private row.
pub fn open<T>(user: User, stored: Private<T>) -> read T? {
  from stored

  claim (result is not none) == (stored.owner == state.whole_team or user.role >= Role.lead.rank())

  if stored.owner != state.whole_team and not may_write(user) { return none }
  stored.read(private_rows.read_as(stored.owner))
}

// ## People
// An export that takes `Staff` refuses operators. The server library also refuses whatever
// `may_change` doesn't allow, since people.stet passes it `members.as_staff`.

pub fn is_admin(user: User) -> Bool { user.role >= Role.admin.rank() }

// Leads and admins can change those of a lower rank, and admins can also demote or disable each
// other. Nobody can change their own account, so an admin is always left.
pub fn may_change(staff: Staff, member: Member) -> Bool {
  member.role < staff.role
    or (member.role == staff.role and staff.role >= Role.admin.rank() and member.id != staff.id)
}

pub fn check_may_give_roles(staff: Staff) {
  if staff.role < Role.admin.rank() { fail calls.forbidden("You aren't allowed to do that.") }
}

pub fn check_may_invite(staff: Staff, role: Role) {
  if role is not :operator { check_may_give_roles(staff) }
}

// ## Runbooks

pub fn draft(db: State, user: User, id: Str) -> Draft {
  check_may_write(user)
  stored = db.drafts.get(id) else fail calls.not_found("There's no such runbook.")
  if stored.owner != state.leads { panic("every draft belongs to the leads") }
  open(user, stored) else fail calls.not_found()
}

// Each draft with its id. An operator gets none.
pub fn drafts(db: State, user: User) -> List<(Text, Draft)> {
  if not may_write(user) { return [] }
  db.drafts.all().keys().map(id => (id, draft(db, user, id)))
}

// Everyone who is signed in may read what's published.
pub fn runbook(db: State, _user: User, id: Str) -> Runbook? { db.runbooks.get(id) }

pub fn runbooks(db: State, _user: User) -> List<(Text, Runbook)> { db.runbooks.all().to_list() }

// ## Runs

// Everyone who is signed in may read every run, since any of them may have to take it over.
pub fn any_run(db: State, user: User, id: Str) -> Run {
  claim succeeds == (db.run(id) is not none)
  claim if succeeds {
    db.run(id) is some(saved) and recall.is_read_from(result, saved)
  }

  stored = db.runs.get(id) else fail calls.not_found("There's no such run.")
  if stored.owner != state.whole_team { panic("every run belongs to the whole team") }
  saved = open(user, stored) else fail calls.not_found()
  if saved.keeps_offers_and_failures or saved.ended_at() is not none { return saved }
  recall.caught_up(saved, log(db, user, id))
}

// The oldest comes first.
pub fn ids_under_way(db: State, _user: User) -> List<Text> {
  db.runs.all_by(it => it.under_way).keys()
}

// The one that ended last comes first.
pub fn ids_ended(db: State, _user: User) -> List<Text> {
  db.runs.all_by(it => it.ended).reversed().keys()
}

// A run's entries, oldest first, each with its revision.
pub fn log(db: State, user: User, id: Str) -> List<(Int, Entry)> {
  db.log.all()
    .under(id)
    .to_list()
    .filter_map(((key, stored)) => some((key.1, copy try open(user, stored))))
}

// The same without their revisions.
pub fn entries(db: State, user: User, id: Str) -> List<Entry> {
  claim result == db.history(id)

  rows = db.log.all().under(id).values()
  if rows.any(it => it.owner != state.whole_team) { panic("every entry belongs to the whole team") }
  rows.filter_map(stored => copy open(user, stored))
}

pub fn holds(user: User, status: Status) -> Bool { status is :held(holder) and holder == user.id }

// Returns the run if the user holds it, and their screen has shown every change to it. A handover
// is a change, so what a screen sent before one is refused even if the run has come back since.
pub fn held_run(db: State, user: User, seen: Seen<Bookmark>) -> Run {
  claim succeeds
    == (db.run(seen.value.id) is some(saved)
      and saved.status == :held(user.id)
      and saved.revision == seen.value.revision)
  claim if succeeds {
    result.status == :held(user.id) and result.revision == seen.value.revision
  }

  claim if succeeds {
    db.run(seen.value.id) is some(saved) and recall.is_read_from(result, saved)
  }

  found = any_run(db, user, seen.value.id)
  if not holds(user, found.status) {
    fail calls.forbidden("{whose(db, found.status)}, so nothing was recorded.")
  }

  check_seen(found, seen)
  found
}

// Anyone may take a run that's under way, but of two who try at once only the first gets it.
pub fn run_to_take(db: State, user: User, seen: Seen<Bookmark>) -> Run {
  found = any_run(db, user, seen.value.id)
  if found.ended_at() is not none { fail calls.invalid("This run has ended.") }
  if holds(user, found.status) { fail calls.invalid("You already hold this run.") }
  check_seen(found, seen)
  found
}

fn check_seen(found: Run, seen: Seen<Bookmark>) {
  seen.check_unchanged(
    Bookmark { id: seen.value.id, revision: found.revision },
    "This run has changed since you saw it, so nothing was recorded. Look it over and try again.",
  )
}

fn whose(db: State, status: Status) -> Text {
  match status {
    :held(holder) => "{account.name_of(db, holder)} holds this run"
    :waiting => "Nobody holds this run"
    :finished(_) | :abandoned(_) | :rolled_back(_) => "This run has ended"
  }
}
