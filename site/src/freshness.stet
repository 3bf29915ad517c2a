// How fresh a run's checks are, second by second.
import icons { Icon }
import ../../src/run { Freshness }
import ../../src/runs { ShownOffer, ShownRun }

// How far the server's clock is ahead of the device's. This outlasts a screen.
var server_lead: Duration? = none

// The server's time, carried on from its last `reading`. Only the pace of the device's clock
// matters.
pub helper server_clock(reading: Moment) {
  var first_reading = reading
  var carried = reading
  pub live now = max(@carried, reading)

  task tick {
    restart on reading

    // Back begins a screen with its last results, so a first reading may be minutes old.
    var lead = reading - Clock.now()
    if reading == @first_reading and @server_lead is some(known) { lead = max(lead, known) }
    @server_lead = lead
    loop {
      @carried = Clock.now() + lead
      await sleep(500ms)
    }
  }
}

// The run as it stands at `now`. With this, a check goes stale on time even if the network is down.
pub fn aged(take shown: ShownRun, now: Moment) -> ShownRun {
  shown.now = now
  for edit step in shown.steps {
    if step.freshness is :fresh(until) and now >= until { step.freshness = :expired }
  }

  if shown.offer is some(offer) and not stale_checks(shown, shown.position).is_empty() {
    shown.offer = ShownOffer { ..offer, is_in_doubt: true }
  }

  shown
}

pub fn needs_repeating(shown: ShownRun, index: Int) -> Bool {
  step = shown.steps[index]
  index < shown.position and step.is_still_needed and step.freshness is not :fresh(_)
}

// The checks to repeat before this step. The first one never has to wait for another.
pub fn stale_checks(shown: ShownRun, index: Int) -> List<Int> {
  shown.steps[index].step.checks.filter(check => shown.steps[check].freshness is not :fresh(_))
}

pub view FreshnessBadge(run: ShownRun, freshness: Freshness) {
  match freshness {
    :fresh(until) => <span
      class="badge number"
      class.success={until - run.now > 1m}
      class.warning={until - run.now <= 1m}
    >
      <Icon name={icons.timer}/>
      "{countdown(until - run.now)} left"
    </span>
    :expired => <span class="badge danger">"Stale"</span>
    :failed => <span class="badge danger">"Failed"</span>
    :outdated => <span class="badge danger">"Value changed"</span>
    :undermined(by) => <span class="badge danger">"Step {run.steps[by].number} failed"</span>
    :not_done => <span class="badge">"Not done yet"</span>
  }
}

// This rounds up, so that it shows 0:00 only for a check that's stale.
fn countdown(left: Duration) -> Text {
  seconds = left.ms().ceil_div(1000)
  if seconds > 3600 { return "{seconds / 3600}h {seconds / 60 % 60}m" }
  "{seconds / 60}:{(seconds % 60).zero_pad(2)}"
}

expect countdown(1ms) == "0:01" and countdown(65s) == "1:05" and countdown(1h) == "60:00"
expect countdown(125m) == "2h 5m"
