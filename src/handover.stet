// Passing a run from one person to another.
import calls { Seen }
import server/backend { Tx, User }
import server/members { Member }
import ../share/recording { Note }
import ./access
import ./account
import ./emptiness { check_reason }
import ./run { Bookmark }
import ./state { State, database }

pub data Colleague { key id: Text, name: Text }

// The people that the user could hand a run to.
export query colleagues(user: User) -> List<Colleague> {
  members = database.members().list().items.filter(it => can_sign_in(it) and it.id != user.id)
  members.map(it => Colleague { id: it.id, name: account.name_of(database.state(), it.id) })
}

// With no `to`, the run waits for whoever picks it up.
export mutation hand_over(
  user: User,
  edit db: State,
  edit tx: Tx,
  seen: Seen<Bookmark>,
  to: Text?,
  note: Note,
) {
  require user.id == tx.user_id

  var held = access.held_run(db, user, seen)
  if to is some(colleague) {
    if colleague == user.id {
      fail calls.invalid("You already hold this run.", field: "to")
    }

    if not (tx.members.get(colleague) is some(member) and can_sign_in(member)) {
      fail calls.invalid("That person can't sign in, so choose someone else.", field: "to")
    }
  }

  held.status = if to is some(colleague) { :held(colleague) } else { :waiting }
  db.save_run(tx, seen, held, :handed_over(to), note)
}

// This doesn't need the holder's consent, since they may be asleep or cut off.
export mutation take_over(
  user: User,
  edit db: State,
  edit tx: Tx,
  seen: Seen<Bookmark>,
  note: Note,
) {
  require user.id == tx.user_id

  var taken = access.run_to_take(db, user, seen)
  previous: Text? = if taken.status is :held(holder) { copy holder } else { none }
  if previous is not none { check_reason(note, "Say why you're taking over.") }
  taken.status = :held(user.id)
  db.save_run(tx, seen, taken, :took_over(previous), note)
}

fn can_sign_in(member: Member) -> Bool { not member.disabled and not member.invited }
