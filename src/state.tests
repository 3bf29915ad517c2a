// These tests break each rule in `State.rules` on purpose. The mutations never do, so nothing else
// would notice if a rule were weakened or removed.
import ./example

// Returns whether the rules let `user_id` make this edit to an empty State.
fn is_allowed(user_id: Str, role: Int = 0, make_edit: fn(edit State)) -> Bool {
  before = State {}
  var after = copy before, tx = saved_state.fake_tx(user_id, Moment.epoch(), role)
  make_edit(edit after)
  saved_state.run_rules(before, after, edit tx)
  tx.broken_rule is none  // It's an Error, whose text() is the rule's message, or else its name.
}

test "only a lead can set someone else's name" {
  expect is_allowed("ann", current => current.names.put("ann", "Ann"))
  expect not is_allowed("bo", current => current.names.put("ann", "Ann"))
  expect is_allowed("bo", Role.lead.rank(), current => current.names.put("ann", "Ann"))
}

test "only a lead can change a draft" {
  draft = Private(leads, Draft { heading: Heading { title: "Failover" } })
  expect is_allowed("lea", Role.lead.rank(), current => current.drafts.put("1", draft))
  expect not is_allowed("ann", current => current.drafts.put("1", draft))
}

fn may_publish(role: Role, published: Procedure) -> Bool {
  runbook = Runbook {
    procedure: published,
    source: example.failover(),
    version: 1,
    published_by: "lea",
    published_at: Moment.epoch(),
  }

  is_allowed("lea", role.rank(), current => current.runbooks.put("1", runbook))
}

test "only a lead can publish a runbook" {
  expect may_publish(:lead, example.failover().compiled())
  expect not may_publish(:operator, example.failover().compiled())
}

test "a published step needs only what comes before it" {
  var broken = example.failover().compiled()
  match each(0..5) {
    0 => broken.steps[1].blanks.push("Timeline")  // This is recorded later.
    1 => broken.steps[3].checks = [2]  // This leaves out the check that records its Backup ID.
    2 => broken.steps[1].checks = [2]  // This check comes later.
    3 => broken.steps[1].checks = [0]  // This isn't a check.
    else => broken.steps.clear()
  }

  expect not may_publish(:lead, broken)
}
