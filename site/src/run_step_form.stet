// The form in which a run's holder completes a step that isn't a check. run_typed_text.stet says
// how it keeps what they type.
import calls { Seen }
import drafts
import editing { Draft }
import icons { Icon }
import locale
import ../../share/recording { Note, Typed }
import ../../src/record
import ../../src/run { Bookmark }
import ../../src/runs { ShownRun, ShownStep }
import ./layout { Field }
import ./run_typed_text { NoteField, ValueField, draft_name }

data Entered { values: List<Typed>, note: Note = "", done_at: Moment? = none }

pub view StepForm(run: ShownRun, shown: ShownStep, seen: Seen<Bookmark>, is_last: Bool) {
  // allow(unchecked-edit): the fields start empty, and `seen` covers anyone else's change.
  var draft = Draft.of(Entered { values: shown.step.fields.map(_ => Typed("")) })

  fn save(entered: Entered) {
    given = entered.done_at.map(it => latest_reading(it, run.now))
    await Server.record.complete(seen, shown.index, entered.values, entered.note, given)
  }

  <form
    class="outcome"
    edits={edit @draft}
    key={shown.index}
    on.submit={
      await save(form)
      form.reset()
    }
  >
    <drafts.Autosave name={draft_name(shown)}/>
    if not shown.step.fields.is_empty() {
      <div class="value-fields">
        for i, field in shown.step.fields key i {
          <ValueField
            label={field.name}
            value={edit @draft.values[i]}
            required={not field.can_wait}
            placeholder={if field.can_wait and not is_last { "Can be filled in later" }}
          />
        }
      </div>
    }
    <NoteField value={edit @draft.note}/>
    <div class="done-at">
      <Field
        label="When it was done"
        type="datetime-local"
        value={edit @draft.done_at}
        aria-describedby="done-at-hint"
      />
      <small id="done-at-hint" class="muted">
        "Leave this empty if it was just now. Once it's recorded, it can't be changed."
      </small>
    </div>
    <footer>
      <button class="primary"><Icon name={icons.check}/>"Complete step"</button>
    </footer>
  </form>
}

// When the clocks go back, a time comes twice, and a field gives the first. That alone would have a
// step in the second hour refused, or saved an hour early, so this takes the second once it has
// come.
fn latest_reading(first: Moment, now: Moment) -> Moment {
  (some(offset), some(next_days)) =
    (locale.utc_offset(first), locale.utc_offset(first + 24h)) else return first
  second = first + (offset - next_days)
  if first < second <= now and locale.utc_offset(second) == next_days { second } else { first }
}
