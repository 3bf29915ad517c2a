// The forms in which a lead adds a step to a draft, or edits one.
import editing { Draft }
import router
import ../../share/writing { DraftStep, StepDetails }
import ../../src/drafts { ReviewedStep }
import ./shell { Shell }
import ./step_fields { StepFields }

view NewStepScreen(id: Text) at "/runbooks/{id}/draft/new-step" in Shell {
  live runbook = await Server.drafts.review(id)
  var draft = Draft<StepDetails>.blank()

  <StepHeader title="New step" runbook={@runbook.heading.title}/>
  <form
    class="step-form"
    edits={edit @draft}
    key={id}
    on.submit={
      await Server.drafts.add_step(id, form)
      form.reset()
      leave(id)
    }
  >
    <StepFields step={edit @draft} steps={@runbook.steps} index={@runbook.steps.size}/>
    <Buttons id={id}/>
  </form>
}

view EditStepScreen(id: Text, step_id: Text) at "/runbooks/{id}/draft/steps/{step_id}" in Shell {
  live runbook = await Server.drafts.review(id)

  if @runbook.steps.find_where(step => step.written.id == step_id) is some(index) {
    <StepHeader title="Step {index + 1}" runbook={@runbook.heading.title}/>
    <StepEditor
      key={step_id}
      id={id}
      step={@runbook.steps[index].written}
      steps={@runbook.steps}
      index={index}
    />
  } else {
    <StepHeader title="Someone has deleted this step" runbook={@runbook.heading.title}/>
    <a href="/runbooks/{id}/draft">"Back to the draft"</a>
  }
}

view StepEditor(id: Text, step: DraftStep, steps: [ReviewedStep], index: Int) {
  var draft = Draft.of(step.details)

  <form
    class="step-form"
    edits={edit @draft}
    key={step.id}
    on.submit={
      await Server.drafts.update_step(id, step.id, form)
      leave(id)
    }
  >
    <StepFields step={edit @draft} steps={steps} index={index}/>
    <Buttons id={id}/>
  </form>
}

view StepHeader(title: Str, runbook: Str) {
  <title>"{title} · {runbook}"</title>
  <hgroup><h1>{title}</h1><p>"In the draft of {runbook}"</p></hgroup>
}

view Buttons(id: Text) {
  <footer>
    <button type="button" on.click={leave(id)}>"Cancel"</button>
    <button class="primary">"Save step"</button>
  </footer>
}

fn leave(id: Str) { router.push("/runbooks/{id}/draft") }
