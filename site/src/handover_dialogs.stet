// The dialogs for giving up a run, and for taking one.
import calls
import locale
import widgets/dialog
import ../../src/handover { Colleague }
import ../../src/record
import ../../src/runs { ShownRun }

pub view HandOverDialog(run: ShownRun, on.close) {
  live decision = calls.deciding_on(run.bookmark)
  live colleagues = Server.handover.colleagues()

  <dialog.Dialog aria-label="Hand this run over" on.close={on.close()}>
    <form
      on.submit={
        await Server.handover.hand_over(@decision.seen, form)
        await on.close()
      }
    >
      <h2>"Hand this run over"</h2>
      <label>
        "To"
        <select name="to">
          <option value="">"Whoever picks it up"</option>
          for colleague in by_name(@colleagues else []) {
            <option value={colleague.id}>{colleague.name}</option>
          }
        </select>
      </label>
      <label>"What they should know" <textarea name="note"></textarea></label>
      <footer>
        <button type="button" on.click={on.close()}>"Cancel"</button>
        <button class="primary">"Hand over"</button>
      </footer>
    </form>
  </dialog.Dialog>
}

fn by_name(take colleagues: List<Colleague>) -> List<Colleague> {
  locale.sort_by(edit colleagues, colleague => colleague.name)
  colleagues
}

pub view TakeOverDialog(run: ShownRun, situation: Str, on.close) {
  live decision = calls.deciding_on(run.bookmark)

  <dialog.Dialog aria-label="Take this run over" on.close={on.close()}>
    <form
      on.submit={
        await Server.handover.take_over(@decision.seen, form)
        await on.close()
      }
    >
      <h2>"Take this run over"</h2>
      <p>{situation}</p>
      if run.standing is :held_by(name) {
        <p class="alert warning">
          "{name} may be partway through this step, and won't be able to record it."
        </p>
      }
      <label>
        "Why you're taking over"
        <textarea
          name="note"
          required={run.standing is :held_by(_)}
          placeholder={if run.standing is :waiting { "Optional" }}
        ></textarea>
      </label>
      <footer>
        <button type="button" on.click={on.close()}>"Cancel"</button>
        <button class="primary">"Take over"</button>
      </footer>
    </form>
  </dialog.Dialog>
}

pub view AbandonDialog(run: ShownRun, on.close) {
  live decision = calls.deciding_on(run.bookmark)

  <dialog.Dialog aria-label="Abandon this run?" on.close={on.close()}>
    <form on.submit={await Server.record.abandon(@decision.seen, form)}>
      <h2>"Abandon this run?"</h2>
      <p class="muted">"Nobody will be able to go on with it. Its values and its log are kept."</p>
      <label>"Why you're abandoning it" <textarea name="note" required></textarea></label>
      <footer>
        <button type="button" on.click={on.close()}>"Cancel"</button>
        <button class="danger">"Abandon run"</button>
      </footer>
    </form>
  </dialog.Dialog>
}
