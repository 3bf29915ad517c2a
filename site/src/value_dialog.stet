// Fills in a value that was left for later, or corrects one.
import calls
import widgets/dialog
import ../../src/record
import ../../src/runs { ShownRun }
import ./run_typed_text { ValueField }

pub view ValueDialog(run: ShownRun, name: Text, on.close) {
  live decision = calls.deciding_on(run.bookmark)
  live known = run.values.get(name)

  <dialog.Dialog aria-label="Set a value" on.close={on.close()}>
    <form
      key={name}
      on.submit={
        await Server.record.set_value(@decision.seen, name, form)
        await on.close()
      }
    >
      <h2>{name}</h2>
      if @known is not none {
        <p class="muted">
          "A check that used the old value will have to be repeated. The log keeps both."
        </p>
      }
      <ValueField label="Value" name="text" value={@known else ""} required autofocus/>
      <footer>
        <button type="button" on.click={on.close()}>"Cancel"</button>
        <button class="primary">"Save value"</button>
      </footer>
    </form>
  </dialog.Dialog>
}
