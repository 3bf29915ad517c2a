// What becomes of a check when one that it relies on fails or expires.
import test_tabs { css }
import server/scenarios { kill, start, wait }
import ../share/writing { DraftStep, Minutes }
import ./main { play }
import ./support/drafting { draft_step }
import ./support/team { Participant, Sample, team_at }

with scenarios

const a = 0
const b = 1
const c = 2
const d = 3

// The check B relies on A, C on B, and the step D on C.
fn chained(minutes_for_a: Minutes) -> Sample {
  steps: List<DraftStep> = [
    draft_step("A", good_for: minutes_for_a),
    draft_step("B", good_for: 30, relies_on: ["A"]),
    draft_step("C", good_for: 30, relies_on: ["B"]),
    draft_step("D", relies_on: ["C"]),
  ]

  :custom(steps, [])
}

fn expect_stale(holder: Participant, index: Int, title: Str) {
  expect holder.complete(index) fails e
    and e.message == "The check “{title}” is stale. Repeat it first."
}

test "when a check fails, those that rely on it have to be passed again, in order" with test_tabs {
  play(() => {
    ann = team_at(d, chained(30)).ann
    wait(1m)
    ann.fail_check(a)
    wait(1m)
    ann.complete(a)
    if each(false, true) {
      kill()
      start([])
    }

    expect_stale(ann, d, "B")
    tab = ann.client.open_tab("/")
    expect tab.texts(css(".run-card .badge")) == ["2 checks to repeat"]
    expect tab.count(css(".track .stale:nth-child(2), .track .stale:nth-child(3)")) == 2
    tab.visit(ann.address())
    expect tab.texts(css(".outline-steps .stale .title")) == ["B", "C"]
    expect tab.texts(css(".checks .badge"))[1..] == ["Step 1 failed", "Step 1 failed"]
    expect tab.texts(css(".sent-back")) == [
      "This check relies on “A”, which failed after it was made. It has to pass again before step 4, D.",
    ]

    expect_stale(ann, c, "B")
    ann.complete(b)
    expect_stale(ann, d, "C")
    ann.complete(c)
    ann.complete(d)
  })
}

test "a check that only expires leaves those that rely on it as they are" {
  play(() => {
    ann = team_at(d, chained(5)).ann
    wait(6m)
    expect_stale(ann, d, "A")
    ann.complete(a)
    ann.complete(d)
  })
}
