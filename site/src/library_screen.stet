// The list of runbooks.
import icons { Icon }
import router
import extra/data_table
import widgets/dialog
import ../../src/account
import ../../src/drafts
import ../../src/runbooks { Listed, Stage }
import ./layout { Field }
import ./shell { Shell }

view LibraryScreen() at "/runbooks" in Shell {
  live is_lead = await Server.account.is_lead()
  live rows = await Server.runbooks.list()
  var is_adding = false

  <title>"Runbooks"</title>
  <header>
    <h1>"Runbooks"</h1>
    if @is_lead {
      <button class="primary" on.click={@is_adding = true}>
        <Icon name={icons.plus}/>"New runbook"
      </button>
    }
  </header>
  if @rows.is_empty() { <NoRunbooks is_lead={@is_lead}/> } else { <Library rows={@rows}/> }
  if @is_adding { <NewRunbookDialog on.close={@is_adding = false}/> }
}

view Library(rows: List<Listed>) {
  live columns = [
    data_table.column("title", "Runbook", also_shows: ["summary"]),
    data_table.column("steps", "Steps", numeric: true),
    data_table.column("checks", "Checks", numeric: true),
    data_table.column("stage", "Status"),
  ]
  live table = data_table.table(rows, row => row.id, @columns, default_sort: "title")

  <data_table.Search table={@table}/>
  <data_table.Table table={@table} label="All runbooks">
    view cell(row, field) {
      match field {
        "title" => <div>
          if row.stage is :draft {
            <a class="row-link" href="/runbooks/{row.id}/draft">{row.title}</a>
          } else {
            <a class="row-link" href="/runbooks/{row.id}">{row.title}</a>
          }
          <small class="muted">{row.summary}</small>
        </div>
        "stage" => <StageBadge stage={row.stage}/>
        else => "{@table.cell_text(row, field)}"
      }
    }
  </data_table.Table>
  <data_table.Footer table={@table}/>
}

view StageBadge(stage: Stage) {
  match stage {
    :published => <span class="badge success">"Published"</span>
    :edited => <span class="badge warning">"Has unpublished changes"</span>
    :draft => <span class="badge primary">"Draft"</span>
    :retired => <span class="badge">"Retired"</span>
  }
}

view NoRunbooks(is_lead: Bool) {
  <div class="empty">
    if is_lead {
      <p>"There are no runbooks yet. Write your own, or see how a database failover is written."</p>
      <button
        on.click={
          id = await Server.drafts.create_example()
          router.push("/runbooks/{id}/draft")
        }
      >
        "Start from an example"
      </button>
    } else {
      <p>"Runbooks will be listed here once a lead has published them."</p>
    }
  </div>
}

view NewRunbookDialog(on.close) {
  <dialog.Dialog aria-label="Write a runbook" on.close={on.close()}>
    <form
      on.submit={
        id = await Server.drafts.create(form)
        router.push("/runbooks/{id}/draft")
      }
    >
      <h2>"Write a runbook"</h2>
      <Field label="Title" name="title" required autofocus autocomplete="off"/>
      <label>"When to use it" <textarea name="summary"></textarea></label>
      <footer>
        <button type="button" on.click={on.close()}>"Cancel"</button>
        <button class="primary">"Create draft"</button>
      </footer>
    </form>
  </dialog.Dialog>
}
