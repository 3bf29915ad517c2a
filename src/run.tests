import random
import ../share/writing { DraftStep, Heading }
import ./procedure
import ./support/characters { characters_with }
import ./support/clock { minute }
import ./support/drafting { draft_step }
import ./support/failover { backup, close, failover_answers, hosts, lag, promote, repoint, run_at }

fn refusal(take run: Run, index: Int, now: Moment) -> Text? {
  run.complete(index, failover_answers(index), "ann", now) catch e { return e.message }
  none
}

const stale_backup: Text = "The check “Confirm the backup” is stale. Repeat it first."
const stale_lag: Text = "The check “Check replication lag” is stale. Repeat it first."

test "a check is good until its last minute is up, and the earliest stale one is named" {
  expect refusal(run_at(promote), promote, minute(5) - 1ms) is none
  expect refusal(run_at(promote), promote, minute(5)) == stale_lag
  expect refusal(run_at(promote), promote, minute(each(30, 50_000_000))) == stale_backup
}

test "a stale check doesn't hold up a step that doesn't rely on it" {
  expect refusal(run_at(repoint), repoint, minute(600)) is none
}

test "setting the clock back doesn't keep a check fresh" {
  expect refusal(run_at(promote), promote, minute(-2)) == stale_backup
}

test "repeating a check renews it and replaces its values, and the run stays where it was" {
  var run = run_at(promote)
  run.complete(backup, [" bk-8 "], "bo", minute(40))
  expect run.position == promote and run.freshness(backup, minute(41)) == :fresh(minute(70))
  expect run.fill(run.steps[promote].instruction)
    == "Fence db-1 and promote db-2. If that goes wrong, roll back, or else restore bk-8."
  expect refusal(run, promote, minute(41)) == stale_lag
}

test "a failed check doesn't move the run on, and cancels an earlier pass" {
  var run = run_at(each(lag, promote))
  position = run.position
  run.fail_check(lag, "ann", minute(1))
  expect run.position == position and run.freshness(lag, minute(1)) is :failed
  expect refusal(run, promote, minute(1)) is not none
}

test "correcting a value outdates just the checks that used it" {
  var run = run_at(promote)
  run.set_value("Replica", "db-3")
  expect run.freshness(lag, minute(1)) is :outdated and run.is_fresh(backup, minute(1))
  expect refusal(run, promote, minute(1)) == stale_lag
}

test "a check counts again if its value is changed back, but only for the time that it had left" {
  var run = run_at(promote)
  run.set_value("Replica", "db-3")
  run.set_value("Replica", "db-2")
  expect refusal(run, promote, minute(4)) is none
  expect refusal(run, promote, minute(5)) == stale_lag
}

test "a step waits for a value that was left for later" {
  var run = run_at(close)
  expect refusal(run, close, minute(1)) == "Ticket is still empty. Fill it in first."
  expect run.set_value("Ticket", "\u{a0} ") fails e and e.message == "Enter a value for Ticket."
  run.set_value("Ticket", `{{Primary}}`)
  expect run.fill(run.steps[close].instruction).starts_with(`Say in {{Primary}} that db-2`)
  run.complete(close, [], "ann", minute(2))
  expect run.status == :finished(minute(2))
}

test "a value can't be set ahead of its step, or behind its check's back" {
  var run = run_at(promote)
  expect run.set_value(each("Timeline", "Nonsense"), "1") fails e
    and e.message.starts_with("No step")
  expect run.set_value("Backup ID", "bk-9") fails e and e.message.contains("repeat the check")
}

test "a step needs each of its values that can't wait" {
  var run = run_at(hosts)
  expect run.complete(hosts, ["db-1", " ", "OPS-1"], "ann", minute(0)) fails e
    and e.message == "Enter a value for Replica."
  expect run.complete(hosts, ["db-1"], "ann", minute(0)) fails e and e.message.contains("don't fit")
}

test "no step is skipped, and only a check that's still needed is repeated" {
  expect refusal(run_at(backup), lag, minute(0)) == "Step 2 has to be done first."
  expect refusal(run_at(backup), hosts, minute(0)) == "Step 1 is already done."
  expect refusal(run_at(repoint), lag, minute(0)) == "Step 3 is already done."
  expect refusal(run_at(backup), each(-1, run_at(backup).steps.size), minute(0))
    == "This run has no such step."
}

expect Typed.of("db-1\nrm -rf /") is none
expect Typed.of("db-1\u{2028}rm -rf /") is none
expect Typed.of("\u{200e}") is none and Typed.of("db-\u{202e}12") is none

test "a value has to have a character that can be seen, and any one will do" {
  (property, is_seen) = each(
    ("Space_Separator", false),
    ("Default_Ignorable_Code_Point", false),
    ("Punctuation", true),
    ("Symbol", true),
    ("Number", true),
    ("Cased_Letter", true),
  )

  unfilled = run_at(backup)
  for character in characters_with(property) {
    var run = copy unfilled
    if Typed.of(" {character}") is some(typed) {
      run.set_value("Ticket", typed) catch _ {}
      run.complete(backup, [typed], "ann", minute(0)) catch _ {}
    }

    expect run.values.has("Ticket") == is_seen and (run.position == lag) == is_seen
  }
}

test "a value has no line break or control character of any kind" {
  for character in characters_with(each("Control", "Line_Separator", "Paragraph_Separator")) {
    expect Typed.of("a{character}b") is none
  }
}

type Mishap = pause(minutes: u8) | fail_step(index: u8) | new_primary | new_replica | carry_on

// This does what the screen asks for: the first stale check, or else the next step.
fn follow_prompt(edit run: Run, now: Moment) {
  index =
    run.steps[run.position].checks.first_where(it => not run.is_fresh(it, now)) else run.position
  if index == close { run.set_value("Ticket", "OPS-1") }
  run.complete(index, failover_answers(index), "ann", now)
}

test "whatever goes wrong, following the prompts finishes the run" (mishaps: List<Mishap>) {
  var run = run_at(backup), now = minute(0)
  for i, mishap in mishaps {
    if run.ended_at() is not none { return }
    match mishap {
      :pause(minutes) => now += 1m * Int(minutes)
      :fail_step(index) => run.fail_check(Int(index) % 6, "ann", now) catch _ {}
      :new_primary => run.set_value("Primary", "primary-{i}")
      :new_replica => run.set_value("Replica", "replica-{i}")
      :carry_on => follow_prompt(edit run, now)
    }
  }

  for _ in 0..6 {
    if run.ended_at() is none { follow_prompt(edit run, now) }
  }

  expect run.status is :finished(_)
}

// Five checks and a step that relies on them all. Each check ticks some of the earlier ones.
fn draw_checks(edit rng: random.Rng) -> List<Step> {
  ids: List<Text> = ["0", "1", "2", "3", "4"]
  var written: List<DraftStep> = [draft_step("last", relies_on: ids)]
  for index, id in ids {
    ticked = ids[..index].filter(_ => rng.below(3) == 0)
    written.insert(index, draft_step(id, good_for: 30, relies_on: ticked))
  }

  procedure.compile(Heading { title: "Checks" }, written).steps
}

// Everything happens within one millisecond, so only the order can tell which came first.
test "a pass counts just until its check fails, or one behind it does" (seed: u32) {
  var rng = random.new(seed)
  var run = Run { ..run_at(hosts), steps: draw_checks(edit rng) }
  var last_pass = [0; 5], last_failure = [0; 5]
  for turn in 1..=60 {
    index = rng.below(min(run.position + 1, 5))
    if rng.below(4) == 0 {
      run.fail_check(index, "ann", minute(0))
      last_failure[index] = turn
    } else if run.steps[index].checks.all(behind => run.is_fresh(behind, minute(0))) {
      run.complete(index, [], "ann", minute(0))
      last_pass[index] = turn
    }

    for check, passed in last_pass {
      counts = passed > last_failure[check]
        and run.steps[check].checks.all(behind => passed > last_failure[behind])
      expect run.is_fresh(check, minute(0)) == counts
    }
  }
}
