// What someone needs at a glance to pick up a run: its checks, its values and its position.
import icons { Icon }
import locale
import ../../src/runs { ShownRun, ShownStep }
import ./freshness { FreshnessBadge, needs_repeating }

pub view Checks(run: ShownRun, on.repeat: Int) {
  live checks = run.steps.filter(it => it.is_still_needed and it.freshness is not :not_done)

  if @checks.is_empty() { return }
  <section class="stack checks">
    <h2>"Checks still relied on"</h2>
    <ul class="list">
      for check in @checks {
        <li>
          <div>
            {check.step.title}
            if check.stamp is some(stamp) {
              <small>"{stamp.by}, {locale.moment_time(stamp.at)}"</small>
            }
          </div>
          <FreshnessBadge run={run} freshness={check.freshness}/>
          if run.standing is :mine and check.index < run.position {
            <button
              class="ghost icon small"
              aria-label="Repeat {check.step.title}"
              data-tip="Repeat now"
              on.click={on.repeat(check.index)}
            >
              <Icon name={icons.rotate_cw}/>
            </button>
          }
        </li>
      }
    </ul>
  </section>
}

pub view Values(run: ShownRun, on.set: Text) {
  live sources = run.steps.filter(it => it.is_reached and not it.step.fields.is_empty())

  <section class="stack values">
    <h2>"Known values"</h2>
    if @sources.is_empty() {
      <p class="muted">"Nothing has been recorded yet."</p>
    } else {
      <dl>
        for source in @sources {
          for field in source.step.fields key field.name {
            <ValueRow run={run} source={source} name={field.name} on.set={on.set(field.name)}/>
          }
        }
      </dl>
    }
  </section>
}

view ValueRow(run: ShownRun, source: ShownStep, name: Text, on.set) {
  live is_check = source.step.good_for is not none

  <div>
    <dt>{name}</dt>
    <dd>
      if run.values.get(name) is some(known) {
        <mark class="value">{known}</mark>
      } else {
        <span class="badge warning">"Empty"</span>
      }
      if needs_repeating(run, source.index) {
        " " <span class="badge danger">"Recheck"</span>
      }
      if run.standing is :mine and not @is_check {
        <button
          class="ghost icon small end"
          aria-label="Change {name}"
          data-tip="Change"
          on.click={on.set()}
        >
          <Icon name={icons.pencil}/>
        </button>
      }
    </dd>
  </div>
}

pub view Outline(run: ShownRun) {
  if run.has_rollback {
    <section class="stack rollback-outline">
      <h2>"Rollback steps"</h2>
      <ol class="outline-steps">
        for index in run.course { <OutlineRow run={run} shown={run.steps[index]}/> }
      </ol>
    </section>
  }
  <section class="stack">
    <h2>"Steps"</h2>
    <ol class="outline-steps">
      for shown in run.steps if shown.step.undoes is none { <OutlineRow run={run} shown={shown}/> }
    </ol>
  </section>
}

view OutlineRow(run: ShownRun, shown: ShownStep) {
  live is_stale = needs_repeating(run, shown.index)
  live is_dropped = not shown.is_reached and not run.course.has(shown.index)

  <li
    class.done={shown.is_done}
    class.stale={@is_stale}
    class.dropped={@is_dropped}
    aria-current={if shown.index == run.position { "step" }}
  >
    <span class="step-number">
      if @is_stale {
        <Icon name={icons.rotate_cw}/> <span class="sr-only">"To repeat: "</span>
      } else if shown.is_done {
        <Icon name={icons.check}/> <span class="sr-only">"Done: "</span>
      } else {
        {shown.number}
      }
    </span>
    <div>
      <span class="title">{shown.step.title}</span>
      if shown.done_at is some(at) { <time>{locale.date_time(at)}</time> }
    </div>
    if @is_dropped {
      <span class="sr-only">"Dropped"</span>
    } else if shown.is_reached and not shown.is_done {
      <span class="badge warning">"May have been done"</span>
    } else if shown.step.is_point_of_no_return {
      <span class="badge warning">"Point of no return"</span>
    }
  </li>
}
