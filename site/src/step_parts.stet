// The parts of a step that drafts, runbooks and runs all show.
import icons { Icon }
import ../../share/blanks { Piece }
import ../../src/procedure { Step }

// A blank shows its value if `values` has one, and otherwise its name.
pub view Filled(pieces: [Piece], values: Map<Text, Text> = Map()) {
  for i, piece in pieces key i {
    match piece {
      :words(words) => "{words}"
      :blank(name) => if values.get(name) is some(known) {
        <mark class="value" title={name}>{known}</mark>
      } else {
        <mark class="blank">{name}</mark>
      }
    }
  }
}

pub view StepBadges(step: Step) {
  if step.good_for is some(minutes) {
    <span class="badge primary"><Icon name={icons.timer}/>"Check, good for {minutes} min"</span>
  }
  if step.is_point_of_no_return {
    <span class="badge warning"><Icon name={icons.octagon_alert}/>"Point of no return"</span>
  }
}

// A step as it's written, with its blanks unfilled. `children` go beside its title.
pub view StepPreview(steps: [Step], index: Int, children: view()) {
  step = steps.get(index) else return

  <div class="step-preview">
    <div class="row">
      <span class="step-number">"{index + 1}"</span>
      <h3>{step.title}</h3>
      <StepBadges step={step}/>
      children()
    </div>
    <p class="prose"><Filled pieces={step.instruction}/></p>
    if not step.command.is_empty() { <p class="command"><Filled pieces={step.command}/></p> }
    <dl class="facts">
      if not step.checks.is_empty() {
        <dt>"Relies on"</dt>
        <dd>{checks_text(steps, step)}</dd>
      }
      if not step.fields.is_empty() {
        <dt>"Records"</dt>
        <dd>{fields_text(step)}</dd>
      }
    </dl>
  </div>
}

// Names the checks that no later step relies on.
pub view LooseChecks(steps: [Step], checks: [Int]) {
  if checks.is_empty() { return }
  <div class="alert warning stack loose-checks">
    <p>
      <strong>
        "No later step relies on {if checks.size == 1 { "this check" } else { "these checks" }}. "
      </strong>
      "A run goes on past a stale check unless a step ticks it or uses a value from it."
    </p>
    <ul>
      for check in checks { <li>"Step {check + 1}, {steps[check].title}"</li> }
    </ul>
  </div>
}

pub fn checks_text(steps: [Step], step: Step) -> Text {
  step.checks.map(check => "{check + 1}. {steps[check].title}").join(", ")
}

pub fn fields_text(step: Step) -> Text {
  step.fields
    .map(field => if field.can_wait { "{field.name} (can wait)" } else { copy field.name })
    .join(", ")
}
