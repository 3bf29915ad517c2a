// One run, as its holder works through it and as their colleagues watch.
import icons { Icon }
import locale
import widgets/relative_time { RelativeTime }
import ../../src/runs { ShownRun }
import ./freshness
import ./shell { Shell }
import ./step_card { Prompt }
import ./value_dialog { ValueDialog }

view RunScreen(id: Text) at "/runs/{id}" in Shell {
  live latest = await Server.runs.show(id)
  live clock = freshness.server_clock(@latest.now)
  live run = freshness.aged(@latest, @clock.now)
  var value_to_set: Text? = none

  <title>{@run.title}</title>
  <RunHeader run={@run}/>
  <div class="workspace">
    <div class="stack" id="prompt" tabindex="-1">
      match @run.standing {
        :finished(at) | :abandoned(at) => <Ending run={@run} at={at}/>
        else => <Prompt run={@run} goal={@run.position} on.fill={@value_to_set = value}/>
      }
    </div>
  </div>
  if @value_to_set is some(name) {
    <ValueDialog run={@run} name={name} on.close={@value_to_set = none}/>
  }
}

view RunHeader(run: ShownRun) {
  <header>
    <hgroup>
      <h1>
        {run.title} if not run.label.is_empty() { <span class="muted">" · {run.label}"</span> }
      </h1>
      <p>
        <a href="/runbooks/{run.runbook_id}">"Runbook"</a>
        " version {run.version}, started "
        <RelativeTime at={run.started_at} is_past/>
      </p>
    </hgroup>
  </header>
}

view Ending(run: ShownRun, at: Moment) {
  <div class="card stack ending">
    if run.standing is :finished(_) {
      <Icon name={icons.circle_check_big} class="success"/>
      <h2>"This run is finished"</h2>
    } else {
      <Icon name={icons.circle_slash} class="danger"/>
      <h2>"This run was abandoned at step {run.position + 1}"</h2>
    }
    <p class="muted">
      "It ended on {locale.date_time(at)}, after {locale.duration(at - run.started_at)}."
    </p>
  </div>
}
