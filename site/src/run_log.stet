// Everything that has happened in a run, newest first.
import icons { Icon }
import locale
import ../../src/events { Report }
import ../../src/log { Kind, Line }

// `last_step` is the index of the step that ends the run.
pub view RunLog(lines: [Line], last_step: Int?) {
  <section class="stack log">
    <h2>"Log"</h2>
    <ol>
      for line in lines {
        <li>
          <span class="step-number"><KindIcon kind={line.kind}/></span>
          <div>
            <p class="headline">{line.headline}</p>
            <Times recorded_at={line.at} done_at={line.report?.done_at}/>
            if not line.note.is_empty() { <p class="prose note">{line.note}</p> }
            if line.report is some(report) {
              <StepReport report={report} is_last={report.index == last_step}/>
            }
          </div>
        </li>
      }
    </ol>
  </section>
}

view Times(recorded_at: Moment, done_at: Moment?) {
  live recorded = locale.date_time(recorded_at, time_style: :medium)

  <div class="times">
    if done_at is some(given) {
      <time>"Done {locale.date_time(given)}"</time>
      <time>"Recorded {@recorded}"</time>
    } else {
      <time>{@recorded}</time>
    }
  </div>
}

view KindIcon(kind: Kind) {
  match kind {
    :progress => <Icon name={icons.check}/>
    :recheck => <Icon name={icons.rotate_cw}/>
    :trouble => <Icon name={icons.x} class="danger"/>
    :value => <Icon name={icons.pencil}/>
    :handover => <Icon name={icons.arrow_right_left}/>
    :rollback => <Icon name={icons.undo_2} class="warning"/>
  }
}

view StepReport(report: Report, is_last: Bool) {
  if not report.readings.is_empty() {
    <p class="row readings">
      for reading in report.readings key reading.name {
        <span>
          "{reading.name} "
          if reading.text is some(text) {
            <mark class="value">{text}</mark>
          } else {
            <em>
              {if is_last { "left empty" } else { "left for later" }}
            </em>
          }
        </span>
      }
    </p>
  }
  <details>
    <summary>"The instruction as it was shown"</summary>
    <p class="prose">{report.instruction}</p>
    if not report.command.is_empty() { <p class="command">{report.command}</p> }
  </details>
}
