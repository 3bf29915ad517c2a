// Writing a runbook. Only leads see a draft.
import server/backend { Tx, User }
import server/private_rows { Private }
import ../share/writing { Heading }
import ./access
import ./state { Draft, State }

pub data ListedDraft { key id: Text, heading: Heading }

export query list(user: User, db: State) -> List<ListedDraft> {
  access.drafts(db, user).map(((id, draft)) => ListedDraft { id, heading: draft.heading })
}

export mutation create(user: User, edit db: State, edit tx: Tx, heading: Heading) -> Text {
  access.check_may_write(user)
  id = tx.new_id()
  db.drafts.insert(id, Private(state.leads, Draft { heading }))
  id
}
