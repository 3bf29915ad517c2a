// Shows a lead what publishing would change, and asks them to go ahead.
import extra/diff_view
import widgets/dialog
import ../../share/blanks
import ../../src/procedure { Procedure, Step }
import ../../src/runbooks { Published }
import ./common_step_parts { LooseChecks, checks_text, fields_text, list_of, numbered }

pub view PublishDialog(
  draft: Procedure,
  loose_checks: [Int],
  latest: Published?,
  on.publish,
  on.close,
) {
  live version = (latest?.version else 0) + 1
  live before = latest.map(it => as_text(it.procedure)) else ""

  <dialog.Dialog class="wide-dialog" aria-label="Review and publish" on.close={on.close()}>
    <form on.submit={await on.publish()}>
      <h2>"What changes in version {@version}"</h2>
      <p class="muted">
        "New runs will use it. Those that are under way keep the version they began with."
      </p>
      <LooseChecks steps={draft.steps} checks={loose_checks}/>
      <diff_view.Diff
        path={draft.heading.title}
        before={@before}
        after={as_text(draft)}
        layout={:inline}
      />
      <footer>
        <button type="button" on.click={on.close()}>"Cancel"</button>
        <button class="primary">"Publish version {@version}"</button>
      </footer>
    </form>
  </dialog.Dialog>
}

fn as_text(shown: Procedure) -> Text {
  var text = "{shown.heading.title}\n{shown.heading.summary}\n"
  for main in list_of(shown.steps, none) {
    text.add("\n{step_text(shown.steps, main)}")
    for index in list_of(shown.steps, main) {
      text.add("\nRollback step {step_text(shown.steps, index)}")
    }
  }

  text
}

fn step_text(steps: [Step], index: Int) -> Text {
  step = steps[index]
  var text = "{numbered(steps, index)}\n{blanks.source(step.instruction)}\n"
  if not step.command.is_empty() { text.add("Command: {blanks.source(step.command)}\n") }
  if step.good_for is some(minutes) { text.add("Check, good for {minutes} min\n") }
  if step.is_point_of_no_return { text.add("Point of no return\n") }
  if not step.checks.is_empty() { text.add("Relies on: {checks_text(steps, step)}\n") }
  if not step.fields.is_empty() { text.add("Records: {fields_text(step)}\n") }
  text
}
