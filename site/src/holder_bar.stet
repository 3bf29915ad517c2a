// Who holds a run, what someone taking it over should know, and the ways that it can change hands.
import icons { Icon }
import widgets/relative_time { RelativeTime }
import ../../src/log { Line }
import ../../src/runs { ShownRun }
import ./freshness { needs_repeating }
import ./handover_dialogs { AbandonDialog, HandOverDialog, TakeOverDialog }
import ./rollback_dialog { RollbackDialog }

type Question = hand_over | take_over | abandon | roll_back

pub view HolderBar(run: ShownRun, lines: [Line]) {
  var question: Question? = none

  <div class="stack holder-bar" class.mine={run.standing is :mine}>
    <div class="row">
      <p role="status">
        <strong>
          match run.standing {
            :mine => "You hold this run. "
            :held_by(name) => "{name} holds this run, so you can only watch. "
            else => "Nobody holds this run. "
          }
        </strong>
        {situation(run)}
      </p>
      <div class="row end">
        if run.standing is :mine {
          <button class="ghost" on.click={@question = :abandon}>"Abandon…"</button>
          if not run.has_rollback {
            <button class="ghost" on.click={@question = :roll_back}>"Roll back…"</button>
          }
          <button on.click={@question = :hand_over}>
            <Icon name={icons.arrow_right_left}/>"Hand over…"
          </button>
        } else {
          <button class="primary" on.click={@question = :take_over}>"Take over…"</button>
        }
      </div>
    </div>
    for line in recent_handovers(lines) {
      <div class="briefing">
        <small class="muted">"{line.headline} · " <RelativeTime at={line.at} is_past/></small>
        if not line.note.is_empty() { <p class="prose">{line.note}</p> }
      </div>
    }
  </div>
  match @question {
    some(:hand_over) => <HandOverDialog run={run} on.close={@question = none}/>
    some(:abandon) => <AbandonDialog run={run} on.close={@question = none}/>
    some(:take_over) => <TakeOverDialog
      run={run}
      situation={situation(run)}
      on.close={@question = none}
    />
    some(:roll_back) => if not run.has_rollback {
      <RollbackDialog run={run} on.close={@question = none}/>
    }
    none => {}
  }
}

fn situation(shown: ShownRun) -> Text {
  place = "It's {if shown.has_rollback { "rolling back, " } else { "" }}at step {shown.place}"
  stale = shown.steps.count(step => needs_repeating(shown, step.index))
  if stale == 0 {
    "{place}."
  } else {
    "{place}, with {stale.with_noun("check", "checks")} to repeat."
  }
}

// The last few since a step was completed, oldest first. Earlier ones are left to the log.
fn recent_handovers(lines: [Line]) -> List<Line> {
  since = lines[..lines.find_where(line => line.kind is :progress) else lines.size]
  var handovers = since.filter(line => line.kind is :handover)
  handovers.truncate(3)
  handovers.reversed()
}
