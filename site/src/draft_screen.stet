// Where a lead arranges a draft's steps, and sees what's wrong with them.
import calls
import editing { Draft }
import icons { Icon }
import router
import extra/sortable { Sortable }
import widgets/dialog
import ../../share/writing { Heading }
import ../../src/drafts { Deletion, ReviewedDraft, ReviewedStep }
import ../../src/procedure { Procedure, Step }
import ../../src/runbooks { Published }
import ./common_step_parts { LooseChecks, RollbackList, StepPreview }
import ./layout { Field }
import ./publish_dialog { PublishDialog }
import ./shell { Shell }

view DraftScreen(id: Text) at "/runbooks/{id}/draft" in Shell {
  live draft = await Server.drafts.review(id)
  live latest = await Server.runbooks.latest(id)
  live previews = @draft.steps.map(it => copy it.preview)

  <title>"Draft of {@draft.heading.title}"</title>
  <DraftHeader id={id} draft={@draft} latest={@latest}/>
  if not @draft.heading.summary.is_blank() { <p class="prose">{@draft.heading.summary}</p> }
  <LooseChecks steps={@previews} checks={@draft.loose_checks}/>
  if @draft.steps.is_empty() {
    <p class="empty">
      "There are no steps yet. A good first one records what the others will need, such as a host's name."
    </p>
  } else {
    <StepList id={id} steps={@draft.steps} previews={@previews} undoes={none} label="Steps"/>
  }
  <div>
    <a class="button" href="/runbooks/{id}/draft/new-step"><Icon name={icons.plus}/>"Add a step"</a>
  </div>
}

view DraftHeader(id: Text, draft: ReviewedDraft, latest: Published?) {
  live compiled = Procedure {
    heading: draft.heading,
    steps: draft.steps.map(it => copy it.preview),
  }

  live decision = calls.deciding_on(@compiled)
  live is_changed = latest?.procedure != @compiled
  live problems = draft.steps.sum(step => step.problems.size)
  var is_renaming = false
  var is_reviewing = false

  fn publish() {
    await Server.runbooks.publish(id, @decision.seen)
    router.push("/runbooks/{id}")
  }

  fn discard() {
    detail = if latest is none {
      "It was never published, so the runbook will be deleted."
    } else {
      "It will go back to the published version."
    }

    if await dialog.confirm(
      "Discard this draft?",
      detail,
      accept: "Discard",
      is_destructive: true,
    ) {
      await Server.runbooks.discard_draft(id, @decision.seen)
      router.push("/runbooks")
    }
  }

  <header>
    <hgroup>
      <h1>{draft.heading.title}</h1>
      <p>
        match latest {
          none => "Draft, which only leads can see"
          some(it) if @is_changed => "Draft, with changes since version {it.version}"
          some(it) => "Draft, the same as version {it.version}"
        }
        if @problems > 0 {
          " "
          <span class="badge danger">"{@problems.with_noun("problem", "problems")} to fix"</span>
        }
      </p>
    </hgroup>
    if @is_changed {
      <button class="ghost" on.click={await discard()}>"Discard draft"</button>
    }
    <button on.click={@is_renaming = true}>"Edit title"</button>
    <button
      class="primary"
      disabled={not @is_changed or @problems > 0 or draft.steps.is_empty()}
      on.click={@is_reviewing = true}
    >
      "Publish…"
    </button>
  </header>
  if @is_renaming {
    <HeadingDialog id={id} heading={draft.heading} on.close={@is_renaming = false}/>
  }
  if @is_reviewing {
    <PublishDialog
      draft={@compiled}
      loose_checks={draft.loose_checks}
      latest={latest}
      on.publish={await publish()}
      on.close={@is_reviewing = false}
    />
  }
}

// The main steps, or the rollback steps of the one that `undoes` has.
view StepList(id: Text, steps: List<ReviewedStep>, previews: [Step], undoes: Int?, label: Str) {
  live listed = steps.filter(step => step.preview.undoes == undoes)

  // A dropped step stays where it was put while the server saves the move.
  live moving = Server.drafts.move_step.pending_for(id)
  live shown = if @moving is some(move) {
    moved(@listed, move.step_id, move.before)
  } else {
    @listed
  }

  <Sortable
    items={@shown}
    id={step => step.written.id}
    name={step => step.preview.title}
    label={label}
    class="draft-steps"
    by_handle_only
    on.move={Server.drafts.move_step(id, value.id, value.before)}
  >
    view row(step) {
      index = steps.find_where(other => other.written.id == step.written.id) else return
      <StepRow id={id} step={step} steps={steps} previews={previews} index={index}/>
    }
  </Sortable>
}

fn moved(steps: [ReviewedStep], step_id: Str, before: Text?) -> List<ReviewedStep> {
  var others = steps.filter(step => step.written.id != step_id)
  place = others.find_where(step => before == step.written.id) else others.size
  if steps.first_where(step => step.written.id == step_id) is some(lifted) {
    others.insert(place, lifted)
  }

  others
}

view StepRow(
  id: Text,
  step: ReviewedStep,
  steps: List<ReviewedStep>,
  previews: [Step],
  index: Int,
) {
  live title = step.preview.title
  live rollback =
    steps.filter(it => it.written.undoes == step.written.id).map(it => copy it.written)
  live decision = calls.deciding_on(Deletion { step: step.written, rollback: @rollback })
  live may_be_undone = step.preview.undoes is none and step.preview.good_for is none

  fn delete() {
    detail = if @rollback.is_empty() { "" } else { "Its rollback steps will be deleted with it." }
    if await dialog.confirm("Delete “{@title}”?", detail, accept: "Delete", is_destructive: true) {
      await Server.drafts.delete_step(id, @decision.seen)
    }
  }

  <div class="stack draft-step">
    <StepPreview steps={previews} index={index}>
      <div class="row end">
        <a
          class="button ghost small"
          href="/runbooks/{id}/draft/steps/{step.written.id}"
          aria-label="Edit {@title}"
        >
          "Edit"
        </a>
        <button class="ghost icon small" aria-label="Delete {@title}" on.click={await delete()}>
          <Icon name={icons.trash_2}/>
        </button>
      </div>
    </StepPreview>
    for i, problem in step.problems key i { <p class="alert danger">{problem}</p> }
    if not @rollback.is_empty() {
      <RollbackList>
        <StepList
          id={id}
          steps={steps}
          previews={previews}
          undoes={index}
          label="Rollback steps of {@title}"
        />
      </RollbackList>
    }
    if @may_be_undone {
      <div class="add-rollback">
        <a
          class="button ghost small"
          href="/runbooks/{id}/draft/steps/{step.written.id}/new-rollback-step"
          aria-label="Add a rollback step for {@title}"
        >
          <Icon name={icons.plus}/>"Add a rollback step"
        </a>
      </div>
    }
  </div>
}

view HeadingDialog(id: Text, heading: Heading, on.close) {
  var draft = Draft.of(heading)

  <dialog.Dialog aria-label="Title and summary" on.close={on.close()}>
    <form
      edits={edit @draft}
      key={id}
      on.submit={
        await Server.drafts.set_heading(id, form)
        on.close()
      }
    >
      <h2>"Title and summary"</h2>
      <Field label="Title" value={edit @draft.title} required autofocus/>
      <label>"When to use it" <textarea value={edit @draft.summary}></textarea></label>
      <footer>
        <button type="button" on.click={on.close()}>"Cancel"</button>
        <button class="primary">"Save"</button>
      </footer>
    </form>
  </dialog.Dialog>
}
