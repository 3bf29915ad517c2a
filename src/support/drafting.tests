// Writing and publishing runbooks.
import calls { Edit, Seen }
import server/scenarios { TestClient }
import ../../share/writing { DraftField, DraftStep, Heading, Minutes, StepDetails }
import ../drafts { Deletion }
import ../procedure { Procedure, Step, compile }
import ../runbooks

// The step's title is its id.
pub fn draft_step(
  id: Str,
  instruction: Str = "Do it.",
  records: [Str] = [],
  good_for: Minutes? = none,
  relies_on: List<Text> = [],
  undoes: Text? = none,
) -> DraftStep {
  fields = List.filled_by(records.size, i => DraftField { id: i, name: records[i] })
  DraftStep {
    id,
    details: StepDetails { title: id, instruction, fields, good_for, relies_on },
    undoes,
  }
}

pub fn steps_of(written: [DraftStep]) -> List<Step> {
  compile(Heading { title: "Test" }, written).steps
}

// ## On a server

// Here `relies_on` has the titles of earlier steps, since the server chooses their ids.
pub fn draft_of(lead: TestClient, steps: [StepDetails]) -> Text {
  write_draft(lead, steps.map(details => DraftStep { id: details.title, details }))
}

// The same, where `undoes` has a title too.
pub fn write_draft(lead: TestClient, steps: [DraftStep]) -> Text {
  id = lead.send(Server.drafts.create(Heading { title: "Test" }))
  for step in steps {
    earlier = lead.send(Server.drafts.review(id)).steps
    ticked = earlier.filter(it => step.details.relies_on.has(it.preview.title))
    details = StepDetails { ..step.details, relies_on: ticked.map(it => copy it.written.id) }
    if earlier.first_where(it => step.undoes == it.preview.title) is some(main) {
      lead.send(Server.drafts.add_rollback_step(id, main.written.id, details))
    } else {
      lead.send(Server.drafts.add_step(id, details))
    }
  }

  id
}

pub fn written_step(lead: TestClient, id: Str, index: Int) -> DraftStep {
  copy lead.send(Server.drafts.review(id)).steps[index].written
}

pub fn seen_step(lead: TestClient, id: Str, index: Int) -> Seen<Deletion> {
  steps = lead.send(Server.drafts.review(id)).steps
  rollback = steps.filter(it => it.preview.undoes == index).map(it => copy it.written)
  Seen.of(Deletion { step: steps[index].written, rollback })
}

pub fn seen_draft(lead: TestClient, id: Str) -> Seen<Procedure> {
  draft = lead.send(Server.drafts.review(id))
  Seen.of(Procedure { heading: draft.heading, steps: draft.steps.map(step => copy step.preview) })
}

pub fn retitle(lead: TestClient, id: Str, title: Str) {
  heading = lead.send(Server.drafts.review(id)).heading
  _ = lead.send(Server.drafts.set_heading(id, Edit.of(heading, Heading { ..heading, title })))
}

pub fn publish_draft(lead: TestClient, id: Str) {
  lead.send(Server.runbooks.publish(id, seen_draft(lead, id)))
}
