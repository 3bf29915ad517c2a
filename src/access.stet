// Who may see and do what. Queries and mutations get their rows from these functions, and don't
// test the user themselves.
import calls
import server/backend { User }
import server/private_rows { Private }
import ./roles { Role }
import ./state { Draft, Runbook, State }

pub fn may_write(user: User) -> Bool { user.role >= Role.lead.rank() }

pub fn check_may_write(user: User) {
  if not may_write(user) { fail calls.forbidden("Only a lead can write runbooks.") }
}

// This is the only way for a query or a mutation to look inside a private row.
pub fn open<T>(user: User, stored: Private<T>) -> read T? {
  from stored

  claim (result is not none) == (stored.owner == state.leads and user.role >= Role.lead.rank())

  if stored.owner != state.leads or not may_write(user) { return none }
  stored.read(private_rows.read_as(stored.owner))
}

// ## Runbooks

pub fn draft(db: State, user: User, id: Str) -> Draft {
  check_may_write(user)
  stored = db.drafts.get(id) else fail calls.not_found("There's no such runbook.")
  open(user, stored) else fail calls.not_found()
}

// Each draft with its id. An operator gets none.
pub fn drafts(db: State, user: User) -> List<(Text, Draft)> {
  if not may_write(user) { return [] }
  db.drafts.all().keys().map(id => (id, draft(db, user, id)))
}

// Everyone who is signed in may read what's published.
pub fn runbook(db: State, _user: User, id: Str) -> Runbook? { db.runbooks.get(id) }

pub fn runbooks(db: State, _user: User) -> List<(Text, Runbook)> { db.runbooks.all().to_list() }
