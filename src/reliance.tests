// What becomes of a check when one that it relies on fails or expires.
import calls { Seen }
import test_tabs { css }
import server/scenarios { TestClient, kill, start, wait }
import ../share/writing { Minutes, StepDetails }
import ./main { play }
import ./record
import ./runs { seen_run }
import ./support/accounts { invited }
import ./support/drafting { draft_of, publish_draft }

with scenarios

const a = 0
const b = 1
const c = 2
const d = 3

// A run in which the check B relies on A, C on B, and the step D on C.
data Chain { ann: TestClient, id: Text }

// Ann has just passed all three checks.
fn chain(minutes_for_a: Minutes) -> Chain {
  (lea, ann) = (invited("lea", :lead).0, invited("ann").0)
  runbook_id = draft_of(lea, [
    StepDetails { title: "A", instruction: "Look.", good_for: minutes_for_a },
    StepDetails { title: "B", instruction: "Look.", good_for: 30, relies_on: ["A"] },
    StepDetails { title: "C", instruction: "Look.", good_for: 30, relies_on: ["B"] },
    StepDetails { title: "D", instruction: "Act.", relies_on: ["C"] },
  ])

  publish_draft(lea, runbook_id)
  run = Chain { id: ann.send(Server.runs.start(runbook_id, Seen.of(1), "")), ann }
  for check in [a, b, c] { run.pass(check) }
  run
}

fn Chain.pass(self, index: Int) {
  @ann.send(Server.record.complete(seen_run(@ann, @id), index, [], ""))
}

fn Chain.waits_for(self, index: Int, title: Str) {
  expect @pass(index) fails e and e.message == "The check “{title}” is stale. Repeat it first."
}

test "when a check fails, those that rely on it have to be passed again, in order" with test_tabs {
  play(() => {
    run = chain(30)
    wait(1m)
    run.ann.send(Server.record.fail_check(seen_run(run.ann, run.id), a, "Writes resumed."))
    wait(1m)
    run.pass(a)
    if each(false, true) {
      kill()
      start([])
    }

    run.waits_for(d, "B")
    tab = run.ann.open_tab("/")
    expect tab.texts(css(".run-card .badge")) == ["2 checks to repeat"]
    expect tab.count(css(".track .stale:nth-child(2), .track .stale:nth-child(3)")) == 2
    tab.visit("/runs/{run.id}")
    expect tab.texts(css(".outline-steps .stale .title")) == ["B", "C"]
    expect tab.texts(css(".checks .badge"))[1..] == ["Step 1 failed", "Step 1 failed"]
    expect tab.texts(css(".sent-back")) == [
      "This check relies on “A”, which failed after it was made. It has to pass again before step 4, D.",
    ]

    run.waits_for(c, "B")
    run.pass(b)
    run.waits_for(d, "C")
    run.pass(c)
    run.pass(d)
  })
}

test "a check that only expires leaves those that rely on it as they are" {
  play(() => {
    run = chain(5)
    wait(6m)
    run.waits_for(d, "A")
    run.pass(a)
    run.pass(d)
  })
}
