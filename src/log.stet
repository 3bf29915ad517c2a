// A run's log, in words.
import server/backend { User }
import ../share/places { main_number, number_and_title }
import ./access
import ./account
import ./events { Event, Report, Stop, ValueChange }
import ./state { State }

pub type Kind = progress | recheck | trouble | value | handover | rollback

pub data Line {
  key revision: Int,
  at: Moment,
  kind: Kind,
  headline: Text,
  report: Report?,
  note: Text,
}

// Gives the newest first.
export query of_run(user: User, db: State, id: Text) -> List<Line> {
  access.log(db, user, id).reversed().map(((revision, entry)) => Line {
    revision,
    at: entry.at,
    kind: kind_of(entry.event),
    headline: "{account.name_of(db, entry.by)} {describe(db, entry.event)}",
    report: if entry.event is :completed(report) | :repeated(report) | :failed(report) {
      report
    } else {
      none
    },
    note: entry.note,
  })
}

table kind_of(event: Event) -> Kind {
  :started or :completed(_)        => :progress
  :repeated(_)                     => :recheck
  :failed(_) or :abandoned         => :trouble
  :value_set(_)                    => :value
  :handed_over(_) or :took_over(_) => :handover
  :rollback_started(_)             => :rollback
}

fn describe(db: State, event: Event) -> Text {
  match event {
    :started => "started the run"
    :completed(report) => "completed {step_of(report)}"
    :repeated(report) => "repeated {step_of(report)}"
    :failed(report) => "reported a failure at {step_of(report)}"
    :value_set(change) => describe_change(change)
    :handed_over(some(to)) => "handed the run to {account.name_of(db, to)}"
    :handed_over(none) => "left the run for anyone to pick up"
    :took_over(some(previous)) => "took the run over from {account.name_of(db, previous)}"
    :took_over(none) => "picked the run up"
    :abandoned => "abandoned the run"
    :rollback_started(stop) => describe_stop(stop)
  }
}

fn step_of(report: Report) -> Text {
  number = report.rollback_number else return main_step(report.index, report.title)
  "rollback step {number_and_title(number, report.title)}"
}

fn main_step(index: Int, title: Str) -> Text {
  "step {number_and_title(main_number(index), title)}"
}

fn describe_stop(stop: Stop) -> Text {
  start = "started a rollback at {main_step(stop.index, stop.title)}"
  match stop.answer {
    none => start
    some(:not_carried_out) => "{start}, and said that it wasn't carried out"
    some(:may_have_been) => "{start}, and said that it may have been carried out"
  }
}

fn describe_change(change: ValueChange) -> Text {
  was = change.was else return "filled in {change.name} as “{change.now}”"
  "changed {change.name} from “{was}” to “{change.now}”"
}
