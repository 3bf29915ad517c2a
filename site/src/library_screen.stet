// The list of runbooks.
import icons { Icon }
import router
import widgets/dialog
import ../../src/account
import ../../src/drafts
import ./layout { Field }
import ./shell { Shell }

view LibraryScreen() at "/runbooks" in Shell {
  live is_lead = await Server.account.is_lead()
  live unpublished = await Server.drafts.list()
  var is_adding = false

  <title>"Runbooks"</title>
  <header>
    <h1>"Runbooks"</h1>
    if @is_lead {
      <button class="primary" on.click={@is_adding = true}>
        <Icon name={icons.plus}/>"New runbook"
      </button>
    }
  </header>
  <ul class="list">
    for draft in @unpublished {
      <li><a href="/runbooks/{draft.id}/draft">{draft.heading.title}</a></li>
    }
  </ul>
  if @is_adding { <NewRunbookDialog on.close={@is_adding = false}/> }
}

view NewRunbookDialog(on.close) {
  <dialog.Dialog aria-label="Write a runbook" on.close={on.close()}>
    <form
      on.submit={
        id = await Server.drafts.create(form)
        router.push("/runbooks/{id}/draft")
      }
    >
      <h2>"Write a runbook"</h2>
      <Field label="Title" name="title" required autofocus autocomplete="off"/>
      <label>"When to use it" <textarea name="summary"></textarea></label>
      <footer>
        <button type="button" on.click={on.close()}>"Cancel"</button>
        <button class="primary">"Create draft"</button>
      </footer>
    </form>
  </dialog.Dialog>
}
