// The example, which is the runbook that most tests use. No name here is also in switchover.tests.
import ../../share/recording { Typed }
import ../example
import ../run { Run }
import ./clock { minute }

// Its steps, by index.
pub const hosts = 0
pub const backup = 1   // A check that's good for 30 minutes.
pub const lag = 2      // A check that's good for 5 minutes.
pub const promote = 3  // This relies on both checks.
pub const repoint = 4
pub const close = 5  // This needs the ticket, which `failover_answers` leaves for later.

// Its first rollback steps.
pub const reopen = 6
pub const pool_check = 7
pub const point_back = 8

// What's typed at each step. The later ones record nothing.
pub fn failover_answers(index: Int) -> List<Typed> {
  answers: List<List<Typed>> = [["db-1", "db-2", ""], ["bk-7"], ["2s"], ["12"]]
  answers.get(index) else []
}

// Ann holds this run of the example, and did all of its first steps at minute 0.
pub fn run_at(position: Int) -> Run {
  var run = Run {
    runbook_id: "1",
    version: 1,
    title: "Failover",
    label: "",
    steps: example.failover().compiled().steps,
    started_at: minute(0),
    status: :held("ann"),
    keeps_offers_and_failures: true,
  }

  for index in 0..position {
    run.complete(index, failover_answers(index), "ann", minute(0))
  }

  run
}
