// Signing in, and a user's own account.
import calls
import server/backend { Password, Session, User }
import ./access
import ./naming
import ./state { database, State }

pub type UserName = state.UserName

pub fn name_of(db: State, user_id: Str) -> Text { db.names.get(user_id) else "" }

// Everyone who has been invited has a name, even if they haven't accepted or are disabled.
pub fn is_name_taken(db: State, name: Str) -> Bool {
  db.names.all().to_list().any(((_, other)) => naming.are_same(other, name))
}

// Someone may keep the name that they have, even if they share it or it has a flaw.
pub fn give_name(edit db: State, user_id: Str, name: UserName) {
  if db.names.get(user_id) != name and naming.flaw(name) is some(why) {
    fail calls.invalid(why, field: "name")
  }

  is_own = db.names.get(user_id) is some(own) and naming.are_same(own, name)
  if not is_own and is_name_taken(db, name) {
    fail calls.invalid("Someone else has that name. Add a surname or an initial.", field: "name")
  }

  db.names.put(user_id, name)
}

export query my_name(user: User, db: State) -> Text { name_of(db, user.id) }

export query is_lead(user: User) -> Bool { access.may_write(user) }
export query is_admin(user: User) -> Bool { access.is_admin(user) }

// People only join by invitation (people.stet). No screen calls this, but a request to join is told
// why it's refused. A request names the parameters, so they have to stay as they are.
export mutation join(
  edit _session: Session,
  name: UserName,
  email: Text,
  password: Password,
  code: Text?,
) by anyone {
  safe to repeat

  _ = (name, email, password, code)
  fail calls.forbidden("You need an invitation to join.")
}

export mutation sign_in(edit session: Session, email: Text, password: Password) by anyone {
  safe to repeat

  backend.sign_in(edit session, email, password, database)
}

export mutation change_password(
  edit session: Session,
  user: User,
  old_password: Password,
  new_password: Password,
) {
  backend.change_password(edit session, user, old_password, new_password, database, (_, _) => {})
}
