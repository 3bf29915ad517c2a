// A run on a server, and what people do in it.
import calls { Seen }
import test_tabs { BrowserTab }
import server/scenarios { TestClient, wait }
import ../../share/recording { Label, Note, Typed }
import ../../share/writing { DraftStep }
import ../drafts
import ../handover
import ../record
import ../run { Answer, Bookmark }
import ../runs { ShownRun }
import ./accounts { invited }
import ./clock { until }
import ./drafting { publish_draft, write_draft }
import ./failover { close, failover_answers }
import ./switchover { switchover, switchover_answers }

// A runbook, and what's typed at each of its steps unless a test says otherwise.
pub type Sample = failover | switchover | custom(steps: List<DraftStep>, answers: List<List<Typed>>)

fn Sample.answers(self, index: Int) -> List<Typed> {
  match self {
    :failover => failover_answers(index)
    :switchover => switchover_answers(index)
    :custom(_, answers) => answers.get(index) else []
  }
}

pub data PublishedSample { id: Text, sample: Sample }

pub fn publish_sample(lead: TestClient, sample: Sample = :failover) -> PublishedSample {
  id = match sample {
    :failover => lead.send(Server.drafts.create_example())
    :switchover => write_draft(lead, switchover())
    :custom(steps, _) => write_draft(lead, steps)
  }

  publish_draft(lead, id)
  PublishedSample { id, sample }
}

// Lea is a lead, and Ann and Bo are operators.
pub data Team {
  lea: Participant,
  ann: Participant,
  ann_id: Text,
  bo: Participant,
  bo_id: Text,
  runbook: PublishedSample,
}

// Most scenes begin with this. Ann holds the run, and has just done the steps before `position`.
pub fn team_at(position: Int, sample: Sample = :failover) -> Team {
  ((lea, _), (ann, ann_id), (bo, bo_id)) = (invited("lea", :lead), invited("ann"), invited("bo"))
  runbook = publish_sample(lea, sample)
  holder = start_run(ann, runbook, position, "Orders")
  Team { lea: holder.beside(lea), ann: holder, ann_id, bo: holder.beside(bo), bo_id, runbook }
}

// Ann has done steps 1 to 5 at 9:00, and rolls back at 9:10.
pub fn team_rolling_back() -> Team {
  team = team_at(close)
  team.ann.set_value("Ticket", "OPS-1")
  wait(until("09:10:30"))
  team.ann.roll_back(:may_have_been)
  team
}

// The ways in which Ann can lose the run.
pub type Trip = handed_over | taken_over | put_down

// The run as Ann is shown it.
pub fn Team.shown(self) -> ShownRun { @ann.shown() }

// Someone in one run, whether or not they hold it. Each thing that they do is sent as if from a
// screen that's up to date, so send an older `seen` through `client`.
pub data Participant { client: TestClient, run_id: Text, sample: Sample }

// Starts a run, and does the steps before `position`.
pub fn start_run(
  client: TestClient,
  runbook: PublishedSample,
  position: Int,
  label: Label = "",
) -> Participant {
  run_id = client.send(Server.runs.start(runbook.id, Seen.of(1), label))
  holder = Participant { client, run_id, sample: runbook.sample }
  for index in 0..position { holder.complete(index) }
  holder
}

// Someone else in the same run.
pub fn Participant.beside(self, client: TestClient) -> Participant {
  Participant { ..self, client }
}

pub fn Participant.shown(self) -> ShownRun { @client.send(Server.runs.show(@run_id)) }
pub fn Participant.seen(self) -> Seen<Bookmark> { Seen.of(@shown().bookmark) }
pub fn Participant.address(self) -> Text { "/runs/{@run_id}" }
pub fn Participant.open_run(self) -> BrowserTab { @client.open_tab(@address()) }

// Completes a step, or passes a check again.
pub fn Participant.complete(
  self,
  index: Int,
  values: List<Typed>? = none,
  done_at: Moment? = none,
) {
  typed = values else @sample.answers(index)
  @client.send(Server.record.complete(@seen(), index, typed, "", done_at))
}

pub fn Participant.fail_check(self, index: Int, note: Note = "It didn't pass.") {
  @client.send(Server.record.fail_check(@seen(), index, note))
}

// Corrects a value, or fills in one that was left for later.
pub fn Participant.set_value(self, name: Str, text: Typed) {
  @client.send(Server.record.set_value(@seen(), name, text))
}

// `to` is a colleague's id. With none, the run waits for whoever picks it up.
pub fn Participant.hand_over(self, to: Text?, note: Note = "") {
  @client.send(Server.handover.hand_over(@seen(), to, note))
}

pub fn Participant.take_over(self, reason: Note = "My turn.") {
  @client.send(Server.handover.take_over(@seen(), reason))
}

pub fn Participant.roll_back(self, answer: Answer?, reason: Note = "It's going wrong.") {
  @client.send(Server.record.roll_back(@seen(), answer, reason))
}

pub fn Participant.abandon(self, reason: Note = "It isn't needed.") {
  @client.send(Server.record.abandon(@seen(), reason))
}
