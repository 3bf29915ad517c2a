// The form in which a run's holder says what a check found. run_typed_text.stet says how it keeps
// what they type.
import calls { Seen }
import icons { Icon }
import ../../share/recording { Note, Typed }
import ../../src/record
import ../../src/run { Bookmark }
import ../../src/runs { ShownRun, ShownStep }
import ./run_typed_text { NoteField, QuotedCheckText, ValueField }

data Verdict { has_passed: Bool, chosen_at: Moment }

// A form would leave the empty ones out of a plain list of texts.
data TypedValue { text: Typed }

pub view CheckForm(
  run: ShownRun,
  shown: ShownStep,
  seen: Seen<Bookmark>,
  is_hidden: Bool,
  on.recorded: Int,
) {
  var values: List<Text> = List.filled(shown.step.fields.size, "")
  var note = ""

  // A stale check can appear just as the operator presses a step's button. It starts with no
  // verdict, so that such a press can't pass it.
  var verdict: Verdict? = none

  // The server counts a check's minutes from when it's recorded, so it would take an old pass for a
  // new one.
  live is_too_old = @verdict is some(chosen)
    and chosen.has_passed
    and shown.step.good_for is some(minutes)
    and run.now >= chosen.chosen_at + 1m * minutes
  live has_passed = if @is_too_old { none } else { @verdict?.has_passed }
  live has_failed = @has_passed == false

  // After Back or a reload, the page refills a form that has the same key. A check's result may be
  // out of date by then, so its key is never used again, and the page only quotes what was typed.
  var opened_at = Clock.now()

  // A verdict that was chosen before the run last changed may be about other values. A check that
  // has been hidden comes back with none too.
  task forget_verdict {
    restart on run.bookmark, is_hidden

    @verdict = none
  }

  // What a check found on one host says nothing about another. Whoever gets a run back starts
  // afresh too.
  task forget_readings {
    run while run.standing is :mine
    restart on shown.step.blanks.map(name => copy run.values.get(name))

    @values = List.filled(shown.step.fields.size, "")
  }

  fn save(passed: Bool?, typed: List<TypedValue>, remark: Note) {
    index = shown.index
    if passed == false {
      await Server.record.fail_check(seen, index, remark)
    } else {
      await Server.record.complete(seen, index, typed.map(it => copy it.text), remark)
    }

    await on.recorded(index)
  }

  if run.standing is not :mine {
    <QuotedCheckText fields={shown.step.fields} values={@values} note={@note}/>
    return
  }

  // allow(unchecked-edit): the fields start empty, and `seen` covers anyone else's change.
  <form class="outcome" key={@opened_at.ms()} on.submit={await save(form)}>
    <div class="verdict" role="radiogroup" aria-label="Result">
      for passed in [true, false] {
        <label class.passed={passed}>
          <input
            type="radio"
            name="passed"
            value="{passed}"
            checked={@has_passed == passed}
            on.change={@verdict = Verdict { has_passed: passed, chosen_at: run.now }}
          />
          if passed { "It passed" } else { "It failed" }
        </label>
      }
    </div>
    if @is_too_old {
      <p class="alert warning" role="alert">
        "That result went stale before it was recorded, so make the check again."
      </p>
    }
    if not @has_failed and not @values.is_empty() {
      <div class="value-fields">
        for i, field in shown.step.fields key i {
          <ValueField label={field.name} name="typed[{i}].text" value={edit @values[i]} required/>
        }
      </div>
    }
    <NoteField name="remark" value={edit @note} is_required={@has_failed}/>
    <footer>
      <button class="primary" disabled={@has_passed is none}>
        <Icon name={icons.check}/>
        "Record check"
      </button>
    </footer>
  </form>
}
