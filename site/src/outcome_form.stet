// The form in which a run's holder says what happened at a step.
import calls
import icons { Icon }
import ../../share/recording { Note, Typed }
import ../../src/record
import ../../src/runs { ShownRun, ShownStep }
import ./layout { Field }

pub view OutcomeForm(run: ShownRun, shown: ShownStep, on.recorded: Int) {
  live decision = calls.deciding_on(run.bookmark)
  live is_check = shown.step.good_for is not none
  var values: List<Typed> = List.filled(shown.step.fields.size, "")
  var note: Note = ""

  // A stale check can appear just as the operator presses a step's button. It starts with no
  // verdict, so that such a press can't pass it.
  var has_passed: Bool? = none
  live has_failed = @has_passed == false

  // A verdict that was chosen before the run last changed may be about other values.
  task forget_verdict {
    restart on run.bookmark

    @has_passed = none
  }

  fn save() {
    index = shown.index
    if @has_failed {
      await Server.record.fail_check(@decision.seen, index, @note)
    } else {
      await Server.record.complete(@decision.seen, index, @values, @note)
    }

    await on.recorded(index)
  }

  <form class="outcome" key={shown.index} on.submit={await save()}>
    if @is_check {
      <div class="verdict" role="radiogroup" aria-label="Result">
        for passed in [true, false] {
          <label class.passed={passed}>
            <input
              type="radio"
              name="verdict"
              checked={@has_passed == passed}
              on.change={@has_passed = passed}
            />
            if passed { "It passed" } else { "It failed" }
          </label>
        }
      </div>
    }
    if not @has_failed and not @values.is_empty() {
      <div class="value-fields">
        for i, field in shown.step.fields key i {
          <Field
            label={field.name}
            value={edit @values[i]}
            required={not field.can_wait}
            placeholder={if field.can_wait { "Can be filled in later" }}
            autocomplete="off"
            autocapitalize="off"
            spellcheck="false"
          />
        }
      </div>
    }
    <label>
      "What happened"
      <textarea
        value={edit @note}
        required={@has_failed}
        placeholder={if not @has_failed { "Anything that the next person should know" }}
      ></textarea>
    </label>
    <footer>
      <button class="primary" disabled={@is_check and @has_passed is none}>
        <Icon name={icons.check}/>
        if @is_check { "Record check" } else { "Complete step" }
      </button>
    </footer>
  </form>
}
