// Publishing runbooks, and reading the published ones.
import calls { Seen }
import fields
import server/backend { Tx, User }
import server/private_rows { Private }
import ./access
import ./account
import ./problems
import ./procedure { Procedure }
import ./state { Draft, Runbook, State }

// An `edited` one is published, and its draft has changed since.
pub type Stage = published | edited | draft | retired

pub data Listed { key id: Text, title: Text, summary: Text, steps: Int, checks: Int, stage: Stage }

pub Listed is fields.Fields

pub data Published {
  procedure: Procedure,
  version: Int,
  published_by: Text,
  published_at: Moment,
  is_retired: Bool,
}

export query list(user: User, db: State) -> List<Listed> {
  var drafts = Map.of(access.drafts(db, user), ((id, draft)) => (id, draft.compiled()))
  var rows = List<Listed>()
  for (id, runbook) in access.runbooks(db, user) {
    is_edited = drafts.swap_remove(id) is some(draft) and draft != runbook.procedure
    stage: Stage = if runbook.is_retired {
      :retired
    } else if is_edited {
      :edited
    } else {
      :published
    }

    rows.push(listed(id, runbook.procedure, stage))
  }

  rows + drafts.map((id, draft) => listed(id, draft, :draft))
}

fn listed(id: Str, shown: Procedure, stage: Stage) -> Listed {
  main_steps = shown.steps.filter(step => step.undoes is none)
  Listed {
    id,
    title: shown.heading.title,
    summary: shown.heading.summary,
    steps: main_steps.size,
    checks: main_steps.count(step => step.is_check()),
    stage,
  }
}

// This is none until the runbook is first published.
export query latest(user: User, db: State, id: Text) -> Published? {
  runbook = try access.runbook(db, user, id)
  Published {
    procedure: runbook.procedure,
    version: runbook.version,
    published_by: account.name_of(db, runbook.published_by),
    published_at: runbook.published_at,
    is_retired: runbook.is_retired,
  }
}

// `seen` is the draft that the lead has reviewed, so nobody publishes another's edit unread.
export mutation publish(user: User, edit db: State, edit tx: Tx, id: Text, seen: Seen<Procedure>) {
  draft = access.draft(db, user, id)
  compiled = draft.compiled()
  seen.check_unchanged(compiled)
  if problems.first(draft.steps, compiled.steps) is some(problem) { fail calls.invalid(problem) }
  previous = access.runbook(db, user, id)
  if previous?.procedure == compiled { fail calls.invalid("This draft is already published.") }

  db.runbooks.put(id, Runbook {
    procedure: compiled,
    source: draft,
    version: (previous?.version else 0) + 1,
    published_by: user.id,
    published_at: tx.now,
    is_retired: previous?.is_retired else false,
  })
}

// Puts the draft back as it was last published, or deletes it if it never was.
export mutation discard_draft(user: User, edit db: State, id: Text, seen: Seen<Procedure>) {
  seen.check_unchanged(access.draft(db, user, id).compiled())
  if access.runbook(db, user, id) is some(runbook) {
    db.drafts.put(id, Private(state.leads, runbook.source))
  } else {
    db.drafts.remove(id)
  }
}

export mutation set_retired(user: User, edit db: State, id: Text, is_retired: Bool) {
  access.check_may_write(user)
  var runbook = access.runbook(db, user, id) else fail calls.not_found("There's no such runbook.")
  runbook.is_retired = is_retired
  db.runbooks.put(id, runbook)
}
