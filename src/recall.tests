import ./events { Event, Reading, ValueChange }
import ./run
import ./support/clock { minute }
import ./support/failover { backup, close, failover_answers, hosts, lag, promote, run_at }

// A run of the example and its log, as they were saved before runs kept their offers and failures.
// Here the lag check relies on the backup.
data Earlier { run: Run, entries: List<(Int, Entry)> = [] }

fn earlier_run(position: Int) -> Earlier {
  var earlier = Earlier { run: run_at(hosts) }
  earlier.run.steps[lag].checks = [backup]
  earlier.log(:started, "ann", minute(0))
  for index in 0..position { earlier.pass(index, minute(0)) }
  earlier
}

fn Earlier.log(edit self, take event: Event, by: Str, at: Moment) {
  revision = @entries.size + 1
  @run = Run { ..@run, revision, undermined: Map(), offer: none, keeps_offers_and_failures: false }
  @entries.push((revision, Entry { by, at, event, note: "" }))
}

fn Earlier.report(self, index: Int) -> Report {
  Report { index, title: @run.steps[index].title, instruction: "", command: "" }
}

fn Earlier.pass(edit self, index: Int, at: Moment) {
  is_repeat = index < @run.position
  @run.complete(index, failover_answers(index), "ann", at)
  readings =
    @run.steps[index].fields.map(it => Reading { name: it.name, text: @run.values.get(it.name) })
  report = Report { ..@report(index), readings }
  @log(if is_repeat { :repeated(report) } else { :completed(report) }, "ann", at)
}

fn Earlier.fail_check(edit self, index: Int, at: Moment) {
  @run.fail_check(index, "ann", at)
  @log(:failed(@report(index)), "ann", at)
}

fn Earlier.caught_up(self) -> Run { caught_up(@run, @entries) }

test "a failure that's only in the log undermines a check, until that was passed again" {
  var earlier = earlier_run(promote)
  earlier.fail_check(backup, minute(1))
  earlier.pass(backup, minute(2))
  expect earlier.caught_up().freshness(lag, minute(3)) == :undermined(backup)
  earlier.pass(lag, minute(3))
  expect earlier.caught_up().is_fresh(lag, minute(3))
}

test "a repeat that's only in the log undermines nothing" {
  var earlier = earlier_run(promote)
  earlier.pass(backup, minute(2))
  expect earlier.caught_up().is_fresh(lag, minute(3))
}

test "a step whose offer is only in the log is in doubt once it has been interrupted" {
  var earlier = earlier_run(promote)
  first = Offer { to: "ann", at: minute(0), revision: 4, shown: ["db-1", "db-2", "bk-7"] }
  expect earlier.caught_up().offer == first and not earlier.caught_up().is_in_doubt(minute(1))
  earlier.pass(lag, minute(6))
  expect earlier.caught_up().offer == first and earlier.caught_up().is_in_doubt(minute(6))
}

test "by the log, a step was offered when its blank was filled, and not before" {
  var earlier = earlier_run(close)
  earlier.log(:took_over("ann"), "bo", minute(1))
  expect earlier.caught_up().offer is none
  earlier.run.set_value("Ticket", "OPS-1")
  earlier.log(:value_set(ValueChange { name: "Ticket", was: none, now: "OPS-1" }), "bo", minute(3))
  expect earlier.caught_up().offer
    == Offer { to: "bo", at: minute(3), revision: 8, shown: ["OPS-1", "db-2", "12"] }
}

test "by the log, a step was offered even if its check was undermined" {
  var earlier = earlier_run(promote)
  earlier.run.steps[promote].blanks.push("Ticket")
  earlier.fail_check(backup, minute(1))
  earlier.pass(backup, minute(2))
  earlier.run.set_value("Ticket", "OPS-1")
  earlier.log(:value_set(ValueChange { name: "Ticket", was: none, now: "OPS-1" }), "ann", minute(3))
  expect earlier.caught_up().offer?.at == minute(3) and earlier.caught_up().is_in_doubt(minute(3))
}
