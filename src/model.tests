// Runs generated runbooks on the server and on a plain model of NOTES.md, and compares the two. The
// model goes by what the lead meant, and shares no code with the server.
import calls { Seen }
import random { Rng }
import test_tabs { BrowserTab, css }
import server/scenarios { TestClient, kill, start, wait }
import ../share/writing { DraftField, DraftStep, Minutes, StepDetails }
import ./handover
import ./log
import ./main { play }
import ./record
import ./run { Answer, Bookmark }
import ./runs { ShownRun }
import ./support/accounts { invited }
import ./support/clock { march }
import ./support/screen { change_warnings }
import ./support/team { Sample, publish_sample, start_run }

// Each step records one value, which is named by the step's index. Here a rollback step comes
// straight after the step that it `undoes`, so these aren't the server's indexes.
data Plan {
  good_for: Minutes?,
  can_wait: Bool,
  in_instruction: List<Int>,
  in_command: List<Int>,
  ticked: List<Int>,
  undoes: Int?,
  is_point_of_no_return: Bool = false,
}

data Pass { minute: Int, values: Map<Int, Text> }

type Person = ann | bo

data Offer { to: Person?, values: Map<Int, Text>, is_interrupted: Bool = false }

type Request =
  | complete(index: Int, text: Text, given_minute: Int?)
  | fail_check(index: Int)
  | set_value(index: Int, text: Text)
  | hand_over(to: Person?)
  | take_over
  | roll_back(Answer?)

data Model {
  plans: List<Plan>,
  holder: Person? = :ann,
  to_do: List<Int>,
  done: List<Int> = [],
  covered: List<Int>? = none,  // This is none until a rollback starts.
  minute: Int = 0,
  values: Map<Int, Text> = Map(),
  passes: Map<Int, Pass> = Map(),
  changed_by: List<Person> = [:ann],
  offers: Map<Int, Offer> = Map(),
  times: Map<Int, Int> = Map(),  // The minute that's each completed step's time.
  given: List<Int> = [],         // The minutes that have been given, in order.
  rolled_back_at: Int? = none,
}

fn Model.blanks(self, index: Int) -> List<Int> {
  @plans[index].in_instruction + @plans[index].in_command
}

fn Model.is_check(self, index: Int) -> Bool { @plans[index].good_for is not none }

fn Model.relied_on(self, index: Int) -> List<Int> {
  direct = (@plans[index].ticked + @blanks(index)).filter(it => @is_check(it))
  direct + direct.flat_map(check => @relied_on(check))
}

fn Model.is_still_needed(self, check: Int) -> Bool {
  @to_do.any(index => @relied_on(index).has(check))
}

fn Model.is_open(self, index: Int) -> Bool {
  @to_do.first() == index or (@done.has(index) and @is_still_needed(index))
}

fn Model.list_of(self, undoes: Int?) -> List<Int> {
  List.filled_by(@plans.size, index => index).filter(index => @plans[index].undoes == undoes)
}

fn Model.would_cover(self, answer: Answer?) -> List<Int> {
  if answer == :may_have_been { @done + [@to_do[0]] } else { copy @done }
}

fn Model.rollback_steps(self, answer: Answer?) -> List<Int> {
  @would_cover(answer).reversed().flat_map(main => @list_of(main))
}

// Each blank of a completed or covered step whose value has changed, with the old one.
fn Model.changes(self, index: Int) -> Set<(Text, Text?)> {
  if not (@done + (@covered else [])).has(index) or @is_check(index) { return Set() }
  then = if @done.has(index) { @passes[index].values } else { @offers[index].values }
  changed = @blanks(index).filter(it => then.get(it) != @values.get(it))
  Set.of(changed.map(it => (Text("v{it}"), copy then.get(it))))
}

fn Model.is_fresh(self, index: Int) -> Bool {
  (some(minutes), some(pass)) = (@plans[index].good_for, @passes.get(index)) else return false
  @minute - pass.minute < minutes
    and @blanks(index).all(it => pass.values.get(it) == @values.get(it))
}

// Called after anything has happened, including the passing of a minute.
fn Model.look_at_next_step(edit self) {
  next = @to_do.first() else return
  if @is_check(next) { return }
  is_ready =
    @relied_on(next).all(check => @is_fresh(check)) and @blanks(next).all(it => @values.has(it))
  if edit @offers.get(next) is some(offer) {
    if not is_ready { offer.is_interrupted = true }
  } else if is_ready {
    @offers[next] = Offer { to: @holder, values: @values }
  }
}

fn Model.may_give(self, index: Int, minute: Int) -> Bool {
  not @is_check(index)
    and 0 <= minute <= @minute
    and minute >= (@done.last().map(it => @times[it]) else 0)
    and minute >= (@rolled_back_at else 0)
}

fn Model.accepts(self, person: Person, request: Request) -> Bool {
  next = @to_do.first() else return false
  if @holder != person { return request is :take_over }
  match request {
    :complete(index, text, given) => @is_open(index)
      and (given.map(it => @may_give(index, it)) else true)
      and @relied_on(index).all(check => @is_fresh(check))
      and @blanks(index).all(it => @values.has(it))
      and (text != "" or (@plans[index].can_wait and not @is_check(index)))
    :fail_check(index) => @is_check(index) and @is_open(index)
    :set_value(index, text) => (@done + (@covered else [])).has(index)
      and not @is_check(index)
      and text != ""
      and @values.get(index) != text
    :hand_over(to) => to != person
    :take_over => false
    :roll_back(answer) => @covered is none
      and @offers.has(next) == (answer is not none)
      and not @would_cover(answer).any(it => @plans[it].is_point_of_no_return)
      and not @rollback_steps(answer).is_empty()
  }
}

fn Model.apply(edit self, person: Person, request: Request) {
  @changed_by.push(person)
  if edit @offers.get(@to_do[0]) is some(offer) { offer.is_interrupted = true }
  match request {
    :complete(index, text, given) => {
      @passes[index] = Pass { minute: @minute, values: @values }
      if text != "" { @values[index] = text }
      if given is some(minute) { @given.push(minute) }
      if index == @to_do[0] {
        @done.push(@to_do.remove(0))
        @times[index] = given else @minute
      }
    }
    :fail_check(index) => {
      _ = @passes.swap_remove(index)
      for later in copy @done {
        if @is_check(later) and @relied_on(later).has(index) { _ = @passes.swap_remove(later) }
      }
    }
    :set_value(index, text) => @values[index] = text
    :hand_over(to) => @holder = to
    :take_over => @holder = person
    :roll_back(answer) => {
      (@covered, @to_do) = (some(@would_cover(answer)), @rollback_steps(answer))
      @rolled_back_at = @minute
    }
  }

  @look_at_next_step()
}

// ## Drawing a runbook, and requests

const main_count = 6

// There are about `steps_per_check` other steps for each check.
fn draw_plans(edit rng: Rng, steps_per_check: Int = 1) -> List<Plan> {
  var plans = List<Plan>()
  for _ in 0..main_count {
    main = plans.size
    plans.push(draw_plan(edit rng, plans, undoes: none, steps_per_check))
    if plans[main].good_for is not none { continue }
    plans[main].is_point_of_no_return = rng.below(8) == 0
    if plans.any(it => it.is_point_of_no_return) { continue }
    for _ in 0..rng.below(4) {
      plans.push(draw_plan(edit rng, plans, undoes: main, steps_per_check))
    }
  }

  plans
}

fn draw_plan(edit rng: Rng, plans: [Plan], undoes: Int?, steps_per_check: Int) -> Plan {
  var plan = Plan {
    good_for: if rng.below(steps_per_check + 1) < steps_per_check {
      none
    } else {
      Minutes.of(1 + rng.below(3))
    },
    can_wait: rng.below(2) == 0,
    in_instruction: [],
    in_command: [],
    ticked: [],
    undoes,
  }

  for earlier, other in plans {
    if other.undoes is not none and other.undoes != undoes { continue }
    match rng.below(6) {
      0 => plan.in_instruction.push(earlier)
      1 => plan.in_command.push(earlier)
      2 if other.good_for is not none => plan.ticked.push(earlier)
      else => {}
    }
  }

  plan
}

// Most are about the next step or an earlier one, so that a run gets somewhere.
fn draw_request(edit rng: Rng, model: Model, may_roll_back: Bool) -> Request {
  near = (model.covered else []) + model.done + model.to_do[..min(2, model.to_do.size)]
  index = match rng.below(12) {
    0 => rng.below(model.plans.size)
    1..=4 => model.to_do.first() else 0
    else => near[rng.below(near.size)]
  }

  text: Text = ["", "red", "blue"][rng.below(3)]
  has_time = rng.below(if model.is_check(index) { 20 } else { 2 }) == 0
  given = if has_time { some(model.minute + 1 - rng.below(5)) } else { none }
  match rng.below(if may_roll_back { 14 } else { 12 }) {
    0 => :take_over
    1 => :hand_over(Person.all.get(rng.below(3)))
    2 => :fail_check(index)
    3..=5 => :set_value(index, text)
    6..=11 => :complete(index, text, given)
    else => :roll_back(Answer.all.get(rng.below(3)))
  }
}

// ## The server's side

fn with_blanks(indexes: [Int]) -> Text { indexes.map(index => `{{` + "v{index}" + `}}`).join(" ") }

fn title(index: Int) -> Text { "Step {index}" }

fn start_of(minute: Int) -> Moment { march("09:00") + 1m * minute }

fn as_sample(plans: [Plan]) -> Sample {
  steps = List.filled_by(plans.size, index => {
    plan = plans[index]
    details = StepDetails {
      title: title(index),
      instruction: "Use {with_blanks(plan.in_instruction)}",
      command: with_blanks(plan.in_command),
      fields: [DraftField { id: 0, name: "v{index}", can_wait: plan.can_wait }],
      good_for: plan.good_for,
      relies_on: plan.ticked.map(title),
      is_point_of_no_return: plan.is_point_of_no_return,
    }

    DraftStep { id: "", details, undoes: plan.undoes.map(title) }
  })

  :custom(steps, [])
}

// The model's index for each of the server's steps.
fn model_indexes(shown: ShownRun) -> List<Int> {
  shown.steps.map(it => it.step.title.strip_prefix("Step ")?.to_int() else panic("not a title"))
}

fn send(
  client: TestClient,
  seen: Seen<Bookmark>,
  request: Request,
  user_ids: [Text],
  indexes: [Int],
) {
  match request {
    :complete(index, text, given) => client.send(
      Server.record.complete(seen, indexes.find(index) else never, [text], "", given.map(start_of))
    )
    :fail_check(index) =>
      client.send(Server.record.fail_check(seen, indexes.find(index) else never, "Bad"))
    :set_value(index, text) => client.send(Server.record.set_value(seen, "v{index}", text))
    :hand_over(to) =>
      client.send(Server.handover.hand_over(seen, to.map(it => copy user_ids[Int(it)]), ""))
    :take_over => client.send(Server.handover.take_over(seen, "Mine"))
    :roll_back(answer) => client.send(Server.record.roll_back(seen, answer, "Back"))
  }
}

fn compare(client: TestClient, person: Person, id: Str, model: Model) {
  shown = client.send(Server.runs.show(id))
  indexes = model_indexes(shown)
  expect shown.course.filter(it => it >= shown.position).map(it => indexes[it]) == model.to_do
  expect shown.bookmark.revision == model.changed_by.size
  has_ended = model.to_do.is_empty()
  expect has_ended or indexes[shown.position] == model.to_do[0]
  expect (shown.standing is :finished(_)) == (has_ended and model.covered is none)
  expect (shown.standing is :rolled_back(_)) == (has_ended and model.covered is not none)
  expect (shown.standing is :mine) == (not has_ended and model.holder == person)
  offer = if has_ended { none } else { model.offers.get(model.to_do[0]) }
  expect shown.offer?.to == offer?.to.map(it => Text(it.name))
  expect shown.offer?.is_in_doubt == offer?.is_interrupted
  for step in shown.steps {
    index = indexes[step.index]
    expect shown.values.get("v{index}") == model.values.get(index)
    expect step.is_done == model.done.has(index)
    time = if model.is_check(index) { none } else { model.times.get(index) }
    expect step.done_at?.round_down(1m) == time.map(start_of)
    expect (step.freshness is :fresh(_)) == model.is_fresh(index)
    expect step.is_still_needed == model.is_still_needed(index)
    expect Set.of(step.step.checks.map(it => indexes[it])) == Set.of(model.relied_on(index))
    expect Set.of(step.changes.map(it => (copy it.name, copy it.was))) == model.changes(index)
  }

  for answer in [none, some(Answer.not_carried_out), some(Answer.may_have_been)] {
    plan = shown.plans.first_where(it => it.answer == answer and it.refusal is none)
    expect (plan is not none) == model.accepts(person, :roll_back(answer))
    if plan is some(found) {
      expect found.steps.map(it => indexes[it]) == model.rollback_steps(answer)
      expect found.left_as_they_are.map(it => indexes[it]) == model.would_cover(answer)
        .filter(it => not model.is_check(it) and model.list_of(it).is_empty())
    }
  }
}

test "the server takes just the requests that a plain model does" (seed: u32) with scenarios {
  set_time_limit(5m)
  play(() => {
    var rng = random.new(seed)
    var model = Model { plans: draw_plans(edit rng), to_do: [] }
    model.to_do = model.list_of(none)
    model.look_at_next_step()
    ((ann, ann_id), (bo, bo_id)) = (invited("ann"), invited("bo", :lead))
    id = start_run(ann, publish_sample(bo, as_sample(model.plans)), 0).run_id
    indexes = model_indexes(ann.send(Server.runs.show(id)))

    // Nobody asks for a rollback until this many steps are done, and so in some runs nobody does.
    patience = rng.below(main_count + 3)
    for _ in 0..160 {
      match rng.below(80) {
        0 => {
          kill()
          start([])
        }
        1..=7 => {
          wait(1m)
          model.minute += 1
          model.look_at_next_step()
          compare(bo, :bo, id, model)
        }
        else => {}
      }

      anyone = Person.all[rng.below(2)]
      person = if rng.below(5) == 0 { anyone } else { model.holder else anyone }
      client = if person is :ann { ann } else { bo }
      is_picking_up = model.holder is none and rng.below(2) == 0
      request: Request = if is_picking_up {
        :take_over
      } else {
        draw_request(edit rng, model, may_roll_back: model.done.size >= patience)
      }

      missed = if rng.below(8) == 0 { rng.below(model.changed_by.size) } else { 0 }
      seen = Seen.of(Bookmark { id, revision: model.changed_by.size - missed })

      if missed == 0 and model.accepts(person, request) {
        send(client, seen, request, [ann_id, bo_id], indexes)
        model.apply(person, request)
        compare(client, person, id, model)
      } else {
        expect send(client, seen, request, [ann_id, bo_id], indexes) fails e
          and (e.kind is :invalid | :forbidden or (missed > 0 and e.code == "changed_elsewhere"))
      }
    }

    compare(bo, :bo, id, model)
    lines = bo.send(Server.log.of_run(id)).reversed()
    expect lines.map(line => Text(line.headline.cut(' ').0))
      == model.changed_by.map(it => Text(it.name))
    expect lines.filter_map(line => line.report?.done_at) == model.given.map(start_of)
  })
}

// ## What the screen says of the step that it shows

fn Model.number(self, index: Int) -> Text {
  undoes = @plans[index].undoes
  place = (@list_of(undoes).find(index) else never) + 1
  if undoes is some(main) { "{@number(main)}.{place}" } else { "{place}" }
}

// A rollback step tells of every change to the step that it undoes. Any step tells of the others
// that were done with another text for a value that it uses.
fn Model.change_warnings(self, shown: Int) -> List<Text> {
  var warnings = List<Text>()
  for other in 0..@plans.size {
    (is_undone, is_done) = (@plans[shown].undoes == other, @done.has(other))
    if @is_check(other) or not (is_undone or is_done) { continue }
    then = if is_done { @passes[other].values } else { @offers[other].values }
    for value in @blanks(other) {
      if then[value] == @values[value] or not (is_undone or @blanks(shown).has(value)) { continue }
      subject = if is_undone { title(other) } else { "Step {@number(other)}, {title(other)}," }
      how = if is_done { "done" } else { "first offered" }
      warnings.push(
        "{subject} was {how} with {then[value]} as v{value}, which is now {@values[value]}."
      )
    }
  }

  warnings
}

// The values that a text names, by their indexes.
fn values_named(text: Str) -> Set<Int> {
  Set.of(text.split(' ').list().filter_map(it => it.replace(",", "").strip_prefix("v")?.to_int()))
}

// A value is only said to be for later while there's still a step to come.
fn compare_log(tab: BrowserTab, model: Model) {
  readings = tab.texts(css(".readings:has(em)"))
  last = if model.to_do.is_empty() { model.done.last() } else { none }
  expect readings.filter(it => not it.ends_with("left for later"))
    == model.done
      .filter(it => it == last and not model.values.has(it))
      .map(it => "v{it} left empty")
}

fn compare_screen(tab: BrowserTab, model: Model) {
  compare_log(tab, model)
  if model.to_do.is_empty() { return }
  shown = tab.texts(css(".step-card h2"))[0].strip_prefix("Step ")?.to_int() else never
  expect change_warnings(tab).sorted() == model.change_warnings(shown).sorted()

  is_last = model.to_do == [shown]
  empty = (model.done + (model.covered else [])).filter(it => not model.values.has(it))
  expect tab.texts(css(".last-step")).map(it => values_named(it))
    == if is_last { [Set.of(empty)] } else { [] }
  if tab.is_visible("Complete step") {
    expect tab.is_visible(css("[placeholder*=later]"))
      == (model.plans[shown].can_wait and not is_last)
  }
}

// Ann keeps this run, and no time passes, so it gets further than the one above.
fn watch_a_run(edit rng: Rng, ann: TestClient, bo: TestClient) {
  var model = Model { plans: draw_plans(edit rng, steps_per_check: 3), to_do: [] }
  model.to_do = model.list_of(none)
  model.look_at_next_step()
  id = start_run(ann, publish_sample(bo, as_sample(model.plans)), 0).run_id
  indexes = model_indexes(ann.send(Server.runs.show(id)))
  tab = [ann, bo][rng.below(2)].open_tab("/runs/{id}")
  patience = 3 + rng.below(main_count)
  for _ in 0..160 {
    request: Request = if rng.below(4) == 0 {
      :set_value(rng.below(model.plans.size), ["red", "blue"][rng.below(2)])
    } else {
      draw_request(edit rng, model, may_roll_back: model.done.size >= patience)
    }

    if request is :hand_over(_) or not model.accepts(:ann, request) { continue }
    send(ann, Seen.of(Bookmark { id, revision: model.changed_by.size }), request, [], indexes)
    model.apply(:ann, request)
    tab.reload()
    compare_screen(tab, model)
  }

  tab.close()
}

test "the screen says just what a plain model does of each step" with scenarios, test_tabs {
  set_time_limit(5m)
  play(() => {
    var rng = random.new(each(0..8))
    ((ann, _), (bo, _)) = (invited("ann"), invited("bo", :lead))
    for _ in 0..3 { watch_a_run(edit rng, ann, bo) }
  })
}
