// Shows the holder what a rollback would do, or why there can't be one, and starts it.
import calls
import widgets/dialog
import ../../share/recording { Note }
import ../../src/record
import ../../src/rollback { Plan }
import ../../src/run { Answer }
import ../../src/runs { ShownRun }
import ./common_step_parts { number_and_title }

pub view RollbackDialog(run: ShownRun, on.close) {
  live decision = calls.deciding_on(run.bookmark)
  var answer: Answer? = none

  // There's no point in asking anything if every answer gets the same refusal.
  live first = run.plans.first()
  live is_hopeless = run.plans.all(it => it.refusal is not none and it.refusal == @first?.refusal)
  live plan = if @is_hopeless { @first } else { run.plans.first_where(it => it.answer == @answer) }

  // An answer is about one step.
  task forget_answer {
    restart on run.position

    @answer = none
  }

  fn start(note: Note) { await Server.record.roll_back(@decision.seen, @answer, note) }

  <dialog.Dialog class="rollback-dialog" aria-label="Roll this run back?" on.close={on.close()}>
    // allow(unchecked-edit): the fields start empty, and `decision` covers anyone else's change.
    <form on.submit={await start(form)}>
      <h2>"Roll this run back?"</h2>
      if run.offer is not none and not @is_hopeless {
        <fieldset data-never-store="">
          <legend>"Was step {number_and_title(run.steps[run.position])}, carried out?"</legend>
          for choice in [Answer.not_carried_out, Answer.may_have_been] {
            <label>
              <input
                type="radio"
                name="answer"
                value={choice.name}
                checked={@answer == choice}
                on.change={@answer = choice}
              />
              if choice is :may_have_been { "It may have been" } else { "It wasn't carried out" }
            </label>
          }
        </fieldset>
      }
      if @plan is some(chosen) { <Preview run={run} plan={chosen}/> }
      if not @is_hopeless {
        <label>"Why you're rolling it back" <textarea name="note" required></textarea></label>
      }
      <footer>
        <button type="button" on.click={on.close()}>"Cancel"</button>
        <button class="danger" disabled={@plan is none or @plan?.refusal is not none}>
          "Start rollback"
        </button>
      </footer>
    </form>
  </dialog.Dialog>
}

view Preview(run: ShownRun, plan: Plan) {
  if plan.refusal is some(why) {
    <p class="alert danger" role="alert">{why}</p>
    return
  }

  <div class="stack to-come">
    <p>"The remaining main steps will be dropped for good, and these will be done instead:"</p>
    <ol class="outline-steps">
      for index in plan.steps {
        <li>
          <span class="step-number">{run.steps[index].number}</span>
          <span class="title">{run.steps[index].step.title}</span>
        </li>
      }
    </ol>
  </div>
  if not plan.left_as_they_are.is_empty() {
    <div class="alert warning stack not-undone">
      <p><strong>"These have no rollback steps, so they won't be undone:"</strong></p>
      <ul>
        for index in plan.left_as_they_are {
          <li>"Step {number_and_title(run.steps[index])}"</li>
        }
      </ul>
    </div>
  }
}
