// The forms in which a lead adds a step to a draft, or edits one.
import editing { Draft }
import router
import ../../share/writing { DraftStep, StepDetails }
import ../../src/drafts { ReviewedDraft, ReviewedStep }
import ./common_step_parts { number }
import ./draft_step_fields { StepFields }
import ./shell { Shell }

view NewStepScreen(id: Text) at "/runbooks/{id}/draft/new-step" in Shell {
  live runbook = await Server.drafts.review(id)

  <NewStep id={id} runbook={@runbook} undone_id={none}/>
}

view NewRollbackStepScreen(
  id: Text,
  step_id: Text,
) at "/runbooks/{id}/draft/steps/{step_id}/new-rollback-step" in Shell {
  live runbook = await Server.drafts.review(id)

  <NewStep id={id} runbook={@runbook} undone_id={step_id}/>
}

// `undone_id` is none for a main step.
view NewStep(id: Text, runbook: ReviewedDraft, undone_id: Text?) {
  live undoes = runbook.steps.find_where(step => undone_id == step.written.id)
  live title =
    @undoes.map(main => "New rollback step for {runbook.steps[main].preview.title}") else "New step"
  var draft = Draft<StepDetails>.blank()

  // If the handler passed `form` inside this `if`, an empty field would hide the other mistakes.
  fn add(details: StepDetails) {
    if undone_id is some(step_id) {
      await Server.drafts.add_rollback_step(id, step_id, details)
    } else {
      await Server.drafts.add_step(id, details)
    }
  }

  if undone_id is not none and @undoes is none {
    <Deleted id={id} runbook={runbook.heading.title}/>
    return
  }

  <StepHeader title={@title} runbook={runbook.heading.title}/>
  <form
    class="step-form"
    edits={edit @draft}
    key={undone_id else id}
    on.submit={
      await add(form)
      form.reset()
      leave(id)
    }
  >
    <StepFields
      step={edit @draft}
      steps={runbook.steps}
      index={runbook.steps.size}
      undoes={@undoes}
    />
    <Buttons id={id}/>
  </form>
}

view EditStepScreen(id: Text, step_id: Text) at "/runbooks/{id}/draft/steps/{step_id}" in Shell {
  live runbook = await Server.drafts.review(id)

  if @runbook.steps.find_where(step => step.written.id == step_id) is some(index) {
    kind = if @runbook.steps[index].preview.undoes is none { "Step" } else { "Rollback step" }
    <StepHeader
      title="{kind} {number(@runbook.steps.map(it => copy it.preview), index)}"
      runbook={@runbook.heading.title}
    />
    <StepEditor
      key={step_id}
      id={id}
      step={@runbook.steps[index].written}
      steps={@runbook.steps}
      index={index}
    />
  } else {
    <Deleted id={id} runbook={@runbook.heading.title}/>
  }
}

view Deleted(id: Text, runbook: Str) {
  <StepHeader title="Someone has deleted this step" runbook={runbook}/>
  <a href="/runbooks/{id}/draft">"Back to the draft"</a>
}

view StepEditor(id: Text, step: DraftStep, steps: [ReviewedStep], index: Int) {
  var draft = Draft.of(step.details)

  <form
    class="step-form"
    edits={edit @draft}
    key={step.id}
    on.submit={
      await Server.drafts.update_step(id, step.id, form)
      leave(id)
    }
  >
    <StepFields
      step={edit @draft}
      steps={steps}
      index={index}
      undoes={steps[index].preview.undoes}
    />
    <Buttons id={id}/>
  </form>
}

view StepHeader(title: Str, runbook: Str) {
  <title>"{title} · {runbook}"</title>
  <hgroup><h1>{title}</h1><p>"In the draft of {runbook}"</p></hgroup>
}

view Buttons(id: Text) {
  <footer>
    <button type="button" on.click={leave(id)}>"Cancel"</button>
    <button class="primary">"Save step"</button>
  </footer>
}

fn leave(id: Str) { router.push("/runbooks/{id}/draft") }
