// A published runbook, from which a run is started.
import calls
import router
import widgets/relative_time { RelativeTime }
import ../../src/account
import ../../src/runbooks { Published }
import ../../src/runs
import ./common_step_parts { RollbackList, StepPreview, list_of }
import ./layout { Field }
import ./shell { Shell }

view RunbookScreen(id: Text) at "/runbooks/{id}" in Shell {
  live latest = await Server.runbooks.latest(id)
  live is_lead = await Server.account.is_lead()

  if @latest is some(runbook) {
    <Runbook id={id} runbook={runbook} is_lead={@is_lead}/>
  } else {
    <h1>"No runbook is published at this address."</h1>
  }
}

view Runbook(id: Text, runbook: Published, is_lead: Bool) {
  live heading = runbook.procedure.heading

  <title>{@heading.title}</title>
  <header>
    <hgroup>
      <h1>{@heading.title}</h1>
      <p>
        "Version {runbook.version}, published by {runbook.published_by} "
        <RelativeTime at={runbook.published_at} is_past/>
      </p>
    </hgroup>
    if is_lead {
      <button
        class="ghost"
        on.click={await Server.runbooks.set_retired(id, not runbook.is_retired)}
      >
        if runbook.is_retired { "Bring back" } else { "Retire" }
      </button>
      <a class="button" href="/runbooks/{id}/draft">"Edit"</a>
    }
  </header>
  <div class="workspace">
    <ol class="list published-steps">
      steps = runbook.procedure.steps
      for index in list_of(steps, none) {
        rollback = list_of(steps, index)
        <li>
          <StepPreview steps={steps} index={index}/>
          if not rollback.is_empty() {
            <RollbackList>
              for undoing in rollback { <StepPreview steps={steps} index={undoing}/> }
            </RollbackList>
          }
        </li>
      }
    </ol>
    <div class="card stack start-panel">
      if not @heading.summary.is_blank() { <p class="prose">{@heading.summary}</p> }
      if runbook.is_retired {
        <p class="alert warning">"This runbook is retired, so no new run can start."</p>
      } else {
        <StartForm id={id} version={runbook.version}/>
      }
    </div>
  </div>
}

view StartForm(id: Text, version: Int) {
  live decision = calls.deciding_on(version)

  <form
    key={id}
    on.submit={
      run_id = await Server.runs.start(id, @decision.seen, form)
      router.push("/runs/{run_id}")
    }
  >
    <Field
      label="What is this run for?"
      name="label"
      placeholder="A system or an incident (optional)"
      autocomplete="off"
    />
    <button class="primary">"Start a run"</button>
  </form>
}
