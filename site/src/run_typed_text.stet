// The fields in which a run's holder types, and what becomes of their text until it's recorded.
// That's kept in one of two ways, and src/typed_text.tests tests both.
//
// A step that isn't a check is done once, so what's typed about it stays true, and losing it could
// lose the only account of what happened. `StepForm` therefore keeps it as one of Stet's drafts, on
// the device. That outlasts the form, so the form is only drawn while it can be used, and
// `QuotedStepDrafts` shows the text at other times.
//
// What a check found is only true for a few minutes, and for the values that it was made with. A
// draft would put an old result back in the fields, ready to be recorded as a new one. So
// `CheckForm` keeps its text in its own vars, and clears what may no longer be true. Vars last only
// while their view is drawn, which has three results:
// - When another check interrupts it, `Prompt` hides its card and doesn't remove it.
// - When the run is lost, `CheckForm` stays, and draws `QuotedCheckText` in place of its fields.
// - After Back or a reload the text isn't put back, and Stet quotes it in a notice.
import drafts
import ../../src/procedure
import ../../src/runs { ShownRun, ShownStep }
import ./common_step_parts { number_and_title }
import ./layout { Field }

// A value may go into a command, so the browser mustn't suggest or correct anything.
pub view ValueField(label: Str, ...input) {
  <Field label={label} autocomplete="off" autocapitalize="off" spellcheck="false" .../>
}

pub view NoteField(is_required: Bool = false, ...textarea) {
  <label>
    "What happened"
    <textarea
      required={is_required}
      placeholder={if not is_required { "Anything that the next person should know" }}
      ...
    ></textarea>
  </label>
}

// ## A step that isn't a check

// A draft belongs to its screen's address too, which has the run's id.
pub fn draft_name(shown: ShownStep) -> Text { "step {shown.number}" }

// Quotes what was typed for each step whose form isn't on the screen.
pub view QuotedStepDrafts(run: ShownRun) {
  live formless = drafts.all.filter(it => it.path == "/runs/{run.bookmark.id}" and not it.has_form)
  live steps = run.steps.filter(step => @formless.any(it => it.place.ends_with(draft_name(step))))

  <div class="stack unrecorded">
    if not @steps.is_empty() {
      names = @steps.map(it => "step {number_and_title(it)}").join(", and ")
      <small class="muted">"Only you can see what you typed for {names}."</small>
    }
    <drafts.UnsavedDrafts/>
  </div>
}

// ## A check

// Quotes what someone had typed for a check when the run left their hands.
pub view QuotedCheckText(fields: [procedure.Field], values: [Text], note: Str) {
  if note.is_blank() and values.all(it => it.is_blank()) { return }
  <div class="stack briefing">
    <small class="muted">"You hadn't recorded this, so only you can see it."</small>
    for i, typed in values if not typed.is_blank() key i { <p>"{fields[i].name}: {typed}"</p> }
    <p class="prose">{note}</p>
  </div>
}
