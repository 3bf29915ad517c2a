// The runs that are under way, and those that have ended.
import fields
import text_search
import extra/data_table { Query, ServerPage }
import server/backend { Now, User }
import ./access
import ./run { Run }
import ./runs { Standing }
import ./state { State }

pub data Card {
  key id: Text,
  title: Text,
  label: Text,
  standing: Standing,
  started_at: Moment,
  position: Int,
  place: Text,
  is_rolling_back: Bool,
  course: List<Int>,  // The steps that are due, by their indexes.
  next_step: Text,
  to_repeat: List<Int>,  // The checks that a later step relies on, and that aren't fresh.
}

pub data PastRun {
  key id: Text,
  title: Text,
  label: Text,
  abandoned_at_step: Text?,
  has_rollback: Bool,
  started_at: Moment,
  ended_at: Moment,
}

pub PastRun is fields.Fields

export query under_way(user: User, db: State, now: Now) -> List<Card> {
  access.ids_under_way(db, user).map(id => {
    saved = access.any_run(db, user, id)
    done = List.filled_by(saved.position, index => index)
    Card {
      id,
      title: saved.title,
      label: saved.label,
      standing: runs.standing(db, user, saved.status),
      started_at: saved.started_at,
      position: saved.position,
      place: saved.place(),
      is_rolling_back: saved.rollback is not none,
      course: saved.course(),
      next_step: saved.steps[saved.position].title,
      to_repeat: done.filter(index => saved.still_needs(index) and not saved.is_fresh(index, now)),
    }
  })
}

// Gives the newest first. Unless there's a search, this reads only the runs on the page.
export query history(user: User, db: State, query: Query) -> ServerPage<PastRun> {
  var ids = access.ids_ended(db, user)
  words = query.search_words()
  if not words.is_empty() {
    ids.retain(id => matches(access.any_run(db, user, id), words))
  }

  page = query.page_of(ids)
  ServerPage {
    rows: page.rows.map(id => past_run(id, access.any_run(db, user, id))),
    total: page.total,
    query: page.query,
  }
}

fn matches(saved: Run, words: [Text]) -> Bool {
  words.all(
    word => text_search.contains(saved.title, word) or text_search.contains(saved.label, word)
  )
}

fn past_run(id: Str, saved: Run) -> PastRun {
  ended_at = saved.ended_at() else panic("the index has only runs that have ended")
  PastRun {
    id,
    title: saved.title,
    label: saved.label,
    abandoned_at_step: if saved.status is :abandoned(_) {
      saved.number(saved.position)
    } else {
      none
    },
    has_rollback: saved.rollback is not none,
    started_at: saved.started_at,
    ended_at,
  }
}
