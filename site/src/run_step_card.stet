// The one instruction that a run is at: its next step, or a check to repeat first.
import calls { Seen }
import icons { Icon }
import locale
import extra/code_view
import ../../share/blanks
import ../../src/events { ValueChange }
import ../../src/procedure { Step }
import ../../src/run { Bookmark }
import ../../src/runs { ShownOffer, ShownRun, ShownStep }
import ./common_step_parts { Filled, StepBadges, number_and_title }
import ./freshness { FreshnessBadge, stale_checks }
import ./run_check_form { CheckForm }
import ./run_step_form { StepForm }

// `goal` is the run's next step, or a check that the holder has chosen to repeat early.
pub view Prompt(run: ShownRun, goal: Int, on.recorded: Int, on.fill: Text) {
  // This outlasts each step's form, so a press that was meant for one step isn't taken for the
  // next.
  live decision = calls.deciding_on(run.bookmark)
  live detour = stale_checks(run, goal).first()
  live index = @detour else goal

  // A card that a detour interrupts is hidden and not removed, so that a check keeps what was
  // typed (run_typed_text.stet).
  var visited = Set<Int>()
  live cards = run.steps.filter(
    it => it.index == @index
      or it.index == run.position
      or (it.is_still_needed and @visited.has(it.index))
  )

  task note_visit {
    restart on @index

    @visited.add(@index)
  }

  if run.offer is some(offer) and offer.is_in_doubt {
    <OfferedBefore next={run.steps[run.position]} offer={offer}/>
  }
  if @detour is some(check) {
    <SentBack run={run} check={run.steps[check]} goal={goal}/>
  }
  for shown in @cards {
    <StepCard
      run={run}
      shown={shown}
      seen={@decision.seen}
      is_hidden={shown.index != @index}
      on.recorded={await on.recorded(value)}
      on.fill={on.fill(value)}
    />
  }
}

view OfferedBefore(next: ShownStep, offer: ShownOffer) {
  <div class="alert danger offered-before" role="alert">
    <Icon name={icons.triangle_alert}/>
    <p>
      <strong>"Step {number_and_title(next)}, may already have been carried out. "</strong>
      "It was first offered to {offer.to} on {locale.date_time(offer.at)}. "
      "Find out before you carry it out."
    </p>
  </div>
}

view SentBack(run: ShownRun, check: ShownStep, goal: Int) {
  <div class="alert warning sent-back" role="alert">
    <Icon name={icons.undo_2}/>
    <p>
      <strong>
        match check.freshness {
          :failed => "This check failed. "
          :outdated => "A value that this check used has changed. "
          :undermined(
            by
          ) => "This check relies on “{run.steps[by].step.title}”, which failed after it was made. "
          else => "This check has gone stale. "
        }
      </strong>
      "It has to pass again before step {number_and_title(run.steps[goal])}."
    </p>
  </div>
}

view StepCard(
  run: ShownRun,
  shown: ShownStep,
  seen: Seen<Bookmark>,
  is_hidden: Bool,
  on.recorded: Int,
  on.fill: Text,
) {
  live step = shown.step
  live is_repeat = shown.index < run.position
  live is_last = run.course.last() == shown.index
  live empty = @step.blanks.filter(name => not run.values.has(name))

  <article class="card stack step-card" class.repeat={@is_repeat} hidden={is_hidden}>
    <div class="row">
      <span class="eyebrow">
        if @is_repeat {
          "Repeat step {shown.number}"
        } else if run.has_rollback {
          "Rollback step {run.place}"
        } else {
          "Step {run.place}"
        }
      </span>
      <StepBadges step={@step}/>
      if shown.freshness is :failed { <span class="badge danger">"The last try failed"</span> }
    </div>
    <h2 tabindex="-1" autofocus={run.standing is :mine and not is_hidden}>{@step.title}</h2>
    if @step.undoes is some(main) { <Undoes main={run.steps[main]}/> }
    <DoneWithOtherValues run={run} step={@step}/>
    <p class="prose instruction"><Filled pieces={@step.instruction} values={run.values}/></p>

    if not @step.command.is_empty() {
      <Command
        run={run}
        pieces={@step.command}
        may_copy={run.standing is :mine and @empty.is_empty()}
      />
    }
    <ReliedOn run={run} checks={@step.checks}/>
    for name in @empty {
      <div class="alert warning row">
        <p>"{name} is still empty, so this step has to wait."</p>
        if run.standing is :mine {
          <button class="end" on.click={on.fill(name)}>"Fill in {name}"</button>
        }
      </div>
    }
    if @is_last { <LastStep run={run}/> }
    if @empty.is_empty() and @step.good_for is not none {
      <CheckForm
        key={shown.stamp?.at.ms() else 0}
        run={run}
        shown={shown}
        seen={seen}
        is_hidden={is_hidden}
        on.recorded={await on.recorded(value)}
      />
    } else if @empty.is_empty() and run.standing is :mine and not is_hidden {
      <StepForm run={run} shown={shown} seen={seen} is_last={@is_last}/>
    }
  </article>
}

view Undoes(main: ShownStep) {
  live how = if main.is_done { "was done" } else { "was first offered" }

  <p class="muted">"Undoes step {number_and_title(main)}"</p>
  for change in main.changes key change.name {
    <ChangedValue what="{main.step.title} {@how}" change={change}/>
  }
}

// This leaves out the step that `step` undoes, since `Undoes` has all of that one's changes.
view DoneWithOtherValues(run: ShownRun, step: Step) {
  for other in run.steps if other.is_done and step.undoes != other.index {
    for change in other.changes if step.blanks.has(change.name) key change.name {
      <ChangedValue what="Step {number_and_title(other)}, was done" change={change}/>
    }
  }
}

view ChangedValue(what: Str, change: ValueChange) {
  <p class="alert warning changed-value">
    <span>
      "{what} with " <mark class="value">{change.was else ""}</mark>
      " as {change.name}, which is now " <mark class="value">{change.now}</mark> "."
    </span>
  </p>
}

view LastStep(run: ShownRun) {
  live empty = run.steps
    .filter(it => it.is_reached)
    .flat_map(it => it.step.fields.map(field => copy field.name))
    .filter(name => not run.values.has(name))

  <p class="alert last-step" class.warning={not @empty.is_empty()}>
    "This step ends the run, so values that are left empty will stay empty."
    if not @empty.is_empty() { " Earlier steps left {locale.list(@empty)} empty." }
  </p>
}

// A command could do harm if it had a gap in it, or if someone who is only watching ran it too.
view Command(run: ShownRun, pieces: [blanks.Piece], may_copy: Bool) {
  if may_copy {
    <code_view.Code
      text={blanks.filled(pieces, name => run.values.get(name))}
      title="Command"
      line_numbers={false}
      wrap
    />
  } else {
    <p class="command"><Filled pieces={pieces} values={run.values}/></p>
  }
}

view ReliedOn(run: ShownRun, checks: [Int]) {
  if checks.is_empty() { return }
  <div class="row relied-on">
    <span class="muted">"Relies on"</span>
    for check in checks {
      <span>
        "{run.steps[check].step.title} "
        <FreshnessBadge run={run} freshness={run.steps[check].freshness}/>
      </span>
    }
  </div>
}
