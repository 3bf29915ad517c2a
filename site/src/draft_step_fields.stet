// The fields in which a lead writes a step. `index` is the step's place among `steps`, and a
// rollback step `undoes` one of those.
import editing { Draft }
import icons { Icon }
import ../../share/blanks
import ../../share/places
import ../../share/writing { StepDetails, max_fields }
import ../../src/drafts { ReviewedStep }
import ./blanks_field { BlanksField }
import ./common_step_parts { numbered }
import ./layout { Field }

pub view StepFields(
  edit step: Draft<StepDetails>,
  steps: [ReviewedStep],
  index: Int,
  undoes: Int?,
) {
  live usable = List
    .filled_by(index, it => it)
    .filter(it => places.may_use(undoes, it, steps[it].preview.undoes))
  live names = @usable.flat_map(it => steps[it].preview.fields.map(field => copy field.name))

  <div class="workspace">
    <div class="card stack">
      <Field label="Title" value={edit @step.title} required autofocus autocomplete="off"/>
      <BlanksField label="Instruction" names={@names} wording={edit @step.instruction} required/>
      <BlanksField
        label="Command to copy"
        names={@names}
        wording={edit @step.command}
        class="code"
        spellcheck="false"
        placeholder="Optional"
      />
      <BlanksHint names={@names}/>
    </div>
    <div class="stack side-panels">
      <section class="stack">
        <h2>"Is it a check?"</h2>
        <Field
          label="Minutes that it stays good"
          inputmode="numeric"
          placeholder="Leave empty if it isn't a check"
          value={edit @step.good_for}
        />
      </section>
      <RecordedValues step={edit @step}/>
      <ReliedOn step={edit @step} steps={steps} usable={@usable}/>
      if undoes is none { <NoReturn step={edit @step}/> }
    </div>
  </div>
}

view BlanksHint(names: [Text]) {
  <small class="muted blanks-hint">
    if names.is_empty() {
      "The values that this step records can fill blanks in later steps. "
    } else {
      "Type " <kbd>{blanks.opening}</kbd> " to add a blank for an earlier value: "
      for i, name in names key i { <mark class="blank">{name}</mark> " " }
    }
    <br/>
    "If a command needs a plain "
    <kbd>{blanks.opening}</kbd>
    ", type "
    <kbd>{blanks.escaped_opening}</kbd> "."
  </small>
}

view RecordedValues(edit step: Draft<StepDetails>) {
  <section class="stack">
    <h2>"Values to record"</h2>
    for i, _field in @step.fields {
      <div class="row value-row">
        <div>
          <input
            aria-label="Name of value {i + 1}"
            value={edit @step.fields[i].name}
            autocomplete="off"
          />
        </div>
        if @step.good_for.value() is none {
          <label>
            <input
              type="checkbox"
              aria-label="Value {i + 1} can wait"
              checked={edit @step.fields[i].can_wait}
            />
            "Can wait"
          </label>
        }
        <button
          type="button"
          class="ghost icon"
          aria-label="Remove value {i + 1}"
          on.click={_ = @step.fields.remove(i)}
        >
          <Icon name={icons.x}/>
        </button>
      </div>
    }
    if @step.fields.size < max_fields {
      <div>
        <button type="button" on.click={@step.fields.add().id.set(Random.below(1 << 50))}>
          <Icon name={icons.plus}/>
          "Add a value"
        </button>
      </div>
    }
  </section>
}

view ReliedOn(edit step: Draft<StepDetails>, steps: [ReviewedStep], usable: [Int]) {
  live choices = choices_for(steps, usable, ticked: @step.relies_on.value() else [])

  <section class="stack">
    <h2>"Checks that must be fresh"</h2>
    for choice in @choices {
      <label>
        <input type="checkbox" value={choice.id} checked={edit @step.relies_on}/>{choice.label}
      </label>
    }
    <small class="muted">
      if @choices.is_empty() {
        "No check comes before this step."
      } else {
        "It also relies on any check whose value it uses, and on the checks that those rely on."
      }
    </small>
  </section>
}

view NoReturn(edit step: Draft<StepDetails>) {
  <section class="stack">
    <h2>"Is there a way back?"</h2>
    <label>
      <input type="checkbox" checked={edit @step.is_point_of_no_return}/>"Point of no return"
    </label>
    <small class="muted">
      "Once this step may have been carried out, a run can't be rolled back."
    </small>
  </section>
}

data Choice { key id: Text, label: Text }

// The usable checks, and anything else that's still ticked, so that the lead can untick it.
fn choices_for(steps: [ReviewedStep], usable: [Int], ticked: [Text]) -> List<Choice> {
  previews = steps.map(step => copy step.preview)
  var choices = List<Choice>()
  for i, step in steps {
    if (usable.has(i) and step.preview.good_for is not none) or ticked.has(step.written.id) {
      choices.push(Choice { id: step.written.id, label: numbered(previews, i) })
    }
  }

  deleted = ticked.filter(id => not steps.any(step => step.written.id == id))
  choices + deleted.map(id => Choice { id, label: "A deleted step" })
}
