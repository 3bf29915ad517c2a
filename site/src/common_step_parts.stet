// The parts of a step that drafts, runbooks and runs all show.
import icons { Icon }
import ../../share/blanks { Piece }
import ../../share/places
import ../../src/procedure { Step }
import ../../src/runs { ShownStep }

// A blank shows its value if `values` has one, and otherwise its name.
pub view Filled(pieces: [Piece], values: Map<Text, Text> = Map()) {
  for i, piece in pieces key i {
    match piece {
      :words(words) => "{words}"
      :blank(name) => if values.get(name) is some(known) {
        <mark class="value" title={name}>{known}</mark>
      } else {
        <mark class="blank">{name}</mark>
      }
    }
  }
}

pub view StepBadges(step: Step) {
  if step.good_for is some(minutes) {
    <span class="badge primary"><Icon name={icons.timer}/>"Check, good for {minutes} min"</span>
  }
  if step.is_point_of_no_return {
    <span class="badge warning"><Icon name={icons.octagon_alert}/>"Point of no return"</span>
  }
}

// A step as it's written, with its blanks unfilled. `children` go beside its title.
pub view StepPreview(steps: [Step], index: Int, children: view()) {
  step = steps.get(index) else return

  <div class="step-preview">
    <div class="row">
      <span class="step-number">{number(steps, index)}</span>
      <h3>{step.title}</h3>
      <StepBadges step={step}/>
      children()
    </div>
    <p class="prose"><Filled pieces={step.instruction}/></p>
    if not step.command.is_empty() { <p class="command"><Filled pieces={step.command}/></p> }
    <dl class="facts">
      if not step.checks.is_empty() {
        <dt>"Relies on"</dt>
        <dd>{checks_text(steps, step)}</dd>
      }
      if not step.fields.is_empty() {
        <dt>"Records"</dt>
        <dd>{fields_text(step)}</dd>
      }
    </dl>
  </div>
}

// Sets a main step's rollback steps apart from it.
pub view RollbackList(children: view()) {
  <div class="stack rollback-list">
    <span class="eyebrow"><Icon name={icons.undo_2}/>"To roll this step back"</span>
    children()
  </div>
}

// Names the checks that no later step relies on.
pub view LooseChecks(steps: [Step], checks: [Int]) {
  if checks.is_empty() { return }
  <div class="alert warning stack loose-checks">
    <p>
      <strong>
        "No later step relies on {if checks.size == 1 { "this check" } else { "these checks" }}. "
      </strong>
      "A run goes on past a stale check unless a step ticks it or uses a value from it."
    </p>
    <ul>
      for check in checks {
        <li>"Step {places.number_and_title(number(steps, check), steps[check].title)}"</li>
      }
    </ul>
  </div>
}

pub fn number(steps: [Step], index: Int) -> Text { places.number(index, it => steps[it].undoes) }

// For a step in a run.
pub fn number_and_title(shown: ShownStep) -> Text {
  places.number_and_title(shown.number, shown.step.title)
}

// For a list, as in "4. Promote the replica".
pub fn numbered(steps: [Step], index: Int) -> Text {
  "{number(steps, index)}. {steps[index].title}"
}

// The indexes of one main step's rollback steps, or with none, of the main steps.
pub fn list_of(steps: [Step], undoes: Int?) -> List<Int> {
  List.filled_by(steps.size, index => index).filter(index => steps[index].undoes == undoes)
}

pub fn checks_text(steps: [Step], step: Step) -> Text {
  step.checks.map(check => numbered(steps, check)).join(", ")
}

pub fn fields_text(step: Step) -> Text {
  step.fields
    .map(field => if field.can_wait { "{field.name} (can wait)" } else { copy field.name })
    .join(", ")
}
