// Runs generated runbooks on the server and on a plain model of NOTES.md, and compares the two. The
// model goes by what the lead meant, and shares no code with the server.
import calls { Seen }
import random { Rng }
import server/scenarios { TestClient, kill, start, wait }
import ../share/writing { DraftField, Heading, Minutes, StepDetails }
import ./drafts
import ./handover
import ./log
import ./main { play }
import ./people { invited }
import ./record
import ./run { Bookmark }
import ./runbooks { seen_draft }
import ./runs

// Each step records one value, which is named by the step's index.
data Plan {
  good_for: Minutes?,
  can_wait: Bool,
  in_instruction: List<Int>,
  in_command: List<Int>,
  ticked: List<Int>,
}

data Pass { minute: Int, values: Map<Int, Text> }

type Person = ann | bo

data Offer { to: Person?, is_interrupted: Bool = false }

type Request =
  | complete(index: Int, text: Text)
  | fail_check(index: Int)
  | set_value(index: Int, text: Text)
  | hand_over(to: Person?)
  | take_over

data Model {
  plans: List<Plan>,
  holder: Person? = :ann,
  position: Int = 0,
  minute: Int = 0,
  values: Map<Int, Text> = Map(),
  passes: Map<Int, Pass> = Map(),
  changed_by: List<Person> = [:ann],
  offers: Map<Int, Offer> = Map(),
}

fn Model.blanks(self, index: Int) -> List<Int> {
  @plans[index].in_instruction + @plans[index].in_command
}

fn Model.is_check(self, index: Int) -> Bool { @plans[index].good_for is not none }

fn Model.relied_on(self, index: Int) -> List<Int> {
  direct = (@plans[index].ticked + @blanks(index)).filter(it => @is_check(it))
  direct + direct.flat_map(check => @relied_on(check))
}

fn Model.is_still_needed(self, check: Int) -> Bool {
  for index in @position..@plans.size {
    if @relied_on(index).has(check) { return true }
  }

  false
}

fn Model.is_fresh(self, index: Int) -> Bool {
  (some(minutes), some(pass)) = (@plans[index].good_for, @passes.get(index)) else return false
  @minute - pass.minute < minutes
    and @blanks(index).all(it => pass.values.get(it) == @values.get(it))
}

// Called after anything has happened, including the passing of a minute.
fn Model.look_at_next_step(edit self) {
  if @position == @plans.size or @is_check(@position) { return }
  is_ready = @relied_on(@position).all(check => @is_fresh(check))
    and @blanks(@position).all(it => @values.has(it))
  if edit @offers.get(@position) is some(offer) {
    if not is_ready { offer.is_interrupted = true }
  } else if is_ready {
    @offers[@position] = Offer { to: @holder }
  }
}

fn Model.accepts(self, person: Person, request: Request) -> Bool {
  if @position == @plans.size { return false }
  if @holder != person { return request is :take_over }
  match request {
    :complete(index, text) => (index == @position
        or (index < @position and @is_still_needed(index)))
      and @relied_on(index).all(check => @is_fresh(check))
      and @blanks(index).all(it => @values.has(it))
      and (text != "" or (@plans[index].can_wait and not @is_check(index)))
    :fail_check(index) =>
      @is_check(index) and (index == @position or (index < @position and @is_still_needed(index)))
    :set_value(index, text) =>
      index < @position and not @is_check(index) and text != "" and @values.get(index) != text
    :hand_over(to) => to != person
    :take_over => false
  }
}

fn Model.apply(edit self, person: Person, request: Request) {
  @changed_by.push(person)
  if edit @offers.get(@position) is some(offer) { offer.is_interrupted = true }
  match request {
    :complete(index, text) => {
      @passes[index] = Pass { minute: @minute, values: @values }
      if text != "" { @values[index] = text }
      if index == @position { @position += 1 }
    }
    :fail_check(index) => {
      _ = @passes.swap_remove(index)
      for later in index + 1..@position {
        if @relied_on(later).has(index) { _ = @passes.swap_remove(later) }
      }
    }
    :set_value(index, text) => @values[index] = text
    :hand_over(to) => @holder = to
    :take_over => @holder = person
  }

  @look_at_next_step()
}

// ## Drawing a runbook, and requests

const step_count = 6

fn draw_plans(edit rng: Rng) -> List<Plan> {
  var plans = List<Plan>()
  for index in 0..step_count {
    var plan = Plan {
      good_for: if rng.below(2) == 0 { none } else { Minutes.of(1 + rng.below(3)) },
      can_wait: rng.below(2) == 0,
      in_instruction: [],
      in_command: [],
      ticked: [],
    }

    for earlier in 0..index {
      match rng.below(6) {
        0 => plan.in_instruction.push(earlier)
        1 => plan.in_command.push(earlier)
        2 if plans[earlier].good_for is not none => plan.ticked.push(earlier)
        else => {}
      }
    }

    plans.push(plan)
  }

  plans
}

// Most are about the next step or an earlier one, so that a run gets somewhere.
fn draw_request(edit rng: Rng, position: Int) -> Request {
  index = min(if rng.below(3) == 0 { position } else { rng.below(position + 2) }, step_count - 1)
  text: Text = ["", "red", "blue"][rng.below(3)]
  match rng.below(12) {
    0 => :take_over
    1 => :hand_over(Person.all.get(rng.below(3)))
    2 => :fail_check(index)
    3..=5 => :set_value(index, text)
    else => :complete(index, text)
  }
}

// ## The server's side

fn with_blanks(indexes: [Int]) -> Text { indexes.map(index => `{{` + "v{index}" + `}}`).join(" ") }

fn publish(lead: TestClient, plans: [Plan]) -> Text {
  id = lead.send(Server.drafts.create(Heading { title: "Generated" }))
  for index, plan in plans {
    earlier = lead.send(Server.drafts.review(id)).steps
    lead.send(Server.drafts.add_step(id, StepDetails {
      title: "Step {index}",
      instruction: "Use {with_blanks(plan.in_instruction)}",
      command: with_blanks(plan.in_command),
      fields: [DraftField { id: 0, name: "v{index}", can_wait: plan.can_wait }],
      good_for: plan.good_for,
      relies_on: plan.ticked.map(check => copy earlier[check].written.id),
    }))
  }

  lead.send(Server.runbooks.publish(id, seen_draft(lead, id)))
  id
}

fn send(client: TestClient, seen: Seen<Bookmark>, request: Request, user_ids: [Text]) {
  match request {
    :complete(index, text) => client.send(Server.record.complete(seen, index, [text], ""))
    :fail_check(index) => client.send(Server.record.fail_check(seen, index, "Bad"))
    :set_value(index, text) => client.send(Server.record.set_value(seen, "v{index}", text))
    :hand_over(to) =>
      client.send(Server.handover.hand_over(seen, to.map(it => copy user_ids[Int(it)]), ""))
    :take_over => client.send(Server.handover.take_over(seen, "Mine"))
  }
}

fn compare(client: TestClient, person: Person, id: Str, model: Model) {
  shown = client.send(Server.runs.show(id))
  expect shown.position == model.position and shown.bookmark.revision == model.changed_by.size
  expect (shown.standing is :finished(_)) == (model.position == step_count)
  expect (shown.standing is :mine) == (model.position < step_count and model.holder == person)
  offer = model.offers.get(model.position)
  expect shown.offer?.to == offer?.to.map(it => Text(it.name))
  expect shown.offer?.is_in_doubt == offer?.is_interrupted
  for index, step in shown.steps {
    expect shown.values.get("v{index}") == model.values.get(index)
    expect (step.freshness is :fresh(_)) == model.is_fresh(index)
    expect step.is_still_needed == model.is_still_needed(index)
    expect Set.of(step.step.checks) == Set.of(model.relied_on(index))
  }
}

test "the server takes just the requests that a plain model does" (seed: u32) with scenarios {
  set_time_limit(5m)
  play(() => {
    var rng = random.new(seed)
    var model = Model { plans: draw_plans(edit rng) }
    model.look_at_next_step()
    ((ann, ann_id), (bo, bo_id)) = (invited("ann"), invited("bo", :lead))
    id = ann.send(Server.runs.start(publish(bo, model.plans), Seen.of(1), ""))

    for _ in 0..80 {
      match rng.below(80) {
        0 => {
          kill()
          start([])
        }
        1..=7 => {
          wait(1m)
          model.minute += 1
          model.look_at_next_step()
          compare(bo, :bo, id, model)
        }
        else => {}
      }

      anyone = Person.all[rng.below(2)]
      person = if rng.below(5) == 0 { anyone } else { model.holder else anyone }
      client = if person is :ann { ann } else { bo }
      is_picking_up = model.holder is none and rng.below(2) == 0
      request: Request = if is_picking_up {
        :take_over
      } else {
        draw_request(edit rng, model.position)
      }

      missed = if rng.below(8) == 0 { rng.below(model.changed_by.size) } else { 0 }
      seen = Seen.of(Bookmark { id, revision: model.changed_by.size - missed })

      if missed == 0 and model.accepts(person, request) {
        send(client, seen, request, [ann_id, bo_id])
        model.apply(person, request)
        compare(client, person, id, model)
      } else {
        expect send(client, seen, request, [ann_id, bo_id]) fails e
          and (e.kind is :invalid | :forbidden or (missed > 0 and e.code == "changed_elsewhere"))
      }
    }

    compare(bo, :bo, id, model)
    lines = bo.send(Server.log.of_run(id)).reversed()
    expect lines.map(line => Text(line.headline.cut(' ').0))
      == model.changed_by.map(it => Text(it.name))
  })
}
