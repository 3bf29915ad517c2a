// One run, as its holder works through it and as their colleagues watch.
import icons { Icon }
import locale
import widgets/relative_time { RelativeTime }
import ../../src/log { Line }
import ../../src/runs { ShownRun }
import ./freshness
import ./holder_bar { HolderBar }
import ./run_log { RunLog }
import ./run_panels
import ./run_step_card { Prompt }
import ./run_typed_text { QuotedStepDrafts }
import ./shell { Shell }
import ./value_dialog { ValueDialog }

view RunScreen(id: Text) at "/runs/{id}" in Shell {
  live latest = await Server.runs.show(id)
  live lines = await Server.log.of_run(id)
  live clock = freshness.server_clock(@latest.now)
  live run = freshness.aged(@latest, @clock.now)

  <title>{@run.title}</title>
  <RunHeader run={@run}/>
  if @run.standing is :mine | :held_by(_) | :waiting {
    // The key closes any open dialog when the run is gained or lost.
    <HolderBar key={@run.standing is :mine} run={@run} lines={@lines}/>
  }
  if @lines.first_where(line => line.kind is :rollback) is some(start) {
    <RollbackNotice start={start}/>
  }
  <Workspace run={@run} lines={@lines}/>
}

view Workspace(run: ShownRun, lines: [Line]) {
  var value_to_set: Text? = none
  var chosen_check: Int? = none

  // The choice lapses if the run is handed over, or moves on from another tab.
  live goal = if @chosen_check is some(check)
      and run.standing is :mine
      and run.steps[check].is_still_needed {
    check
  } else {
    run.position
  }

  // A rollback may need a check again, which mustn't bring back a choice that has lapsed.
  task forget_choice {
    restart on run.has_rollback

    @chosen_check = none
  }

  fn repeat(check: Int) {
    @chosen_check = check
    Window.focus("prompt")
  }

  <div class="workspace">
    <div class="stack" id="prompt" tabindex="-1">
      if @goal != run.position {
        <div>
          <button class="link" on.click={@chosen_check = none}>
            "Back to step {run.steps[run.position].number}"
          </button>
        </div>
      }
      match run.standing {
        :finished(at) | :abandoned(at) | :rolled_back(at) => <Ending run={run} at={at}/>
        else => <Prompt
          run={run}
          goal={@goal}
          on.recorded={if @chosen_check == value { @chosen_check = none }}
          on.fill={@value_to_set = value}
        />
      }
      <QuotedStepDrafts run={run}/>
    </div>
    <div class="stack side-panels">
      <run_panels.Checks run={run} on.repeat={repeat(value)}/>
      <run_panels.Values run={run} on.set={@value_to_set = value}/>
      <run_panels.Outline run={run}/>
    </div>
    <RunLog lines={lines} last_step={run.course.last()}/>
  </div>
  if @value_to_set is some(name) {
    <ValueDialog run={run} name={name} on.close={@value_to_set = none}/>
  }
}

view RunHeader(run: ShownRun) {
  <header>
    <hgroup>
      <h1>
        {run.title} if not run.label.is_empty() { <span class="muted">" · {run.label}"</span> }
      </h1>
      <p>
        <a href="/runbooks/{run.runbook_id}">"Runbook"</a>
        " version {run.version}, started "
        <RelativeTime at={run.started_at} is_past/>
      </p>
    </hgroup>
  </header>
}

// The log's entry has the holder's reason and their answer.
view RollbackNotice(start: Line) {
  <div class="alert warning rollback-notice">
    <Icon name={icons.undo_2}/>
    <div>
      <p><strong>{start.headline}</strong> " · " <RelativeTime at={start.at} is_past/></p>
      <p class="prose">{start.note}</p>
    </div>
  </div>
}

view Ending(run: ShownRun, at: Moment) {
  <div class="card stack ending">
    if run.standing is :finished(_) {
      <Icon name={icons.circle_check_big} class="success"/>
      <h2>"This run is finished"</h2>
    } else if run.standing is :rolled_back(_) {
      <Icon name={icons.undo_2} class="warning"/>
      <h2>"This run was rolled back"</h2>
    } else {
      during = if run.has_rollback { "during its rollback, " } else { "" }
      <Icon name={icons.circle_slash} class="danger"/>
      <h2>"This run was abandoned {during}at step {run.steps[run.position].number}"</h2>
    }
    <p class="muted">
      "It ended on {locale.date_time(at)}, after {locale.duration(at - run.started_at)}."
    </p>
  </div>
}
