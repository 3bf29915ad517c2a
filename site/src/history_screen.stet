// The runs that have ended.
import locale
import extra/data_table { Query }
import ../../src/board { PastRun }
import ./shell { Shell }

view HistoryScreen(
  edit search: Text = "",
  edit page: Int = 1,
  edit page_size: Int = 25,
) at "/history" in Shell {
  live found =
    await Server.board.history(Query { search: @search, page: @page, page_size: @page_size })
  live query = Query { search: @search, page: @page, page_size: @page_size }
  live columns = [
    data_table.column("title", "Run", sortable: false),
    data_table.column("outcome", "Outcome", sortable: false, has_data: false),
    data_table.column("ended_at", "Ended", sortable: false),
    data_table.column("took", "Took", sortable: false, numeric: true, has_data: false),
  ]
  live table = data_table.table(
    @found.rows,
    row => row.id,
    @columns,
    @query,
    server_total: @found.total,
    is_loading: @found.query != @query,
    on.query: (@search, @page, @page_size) = (value.search, value.page, value.page_size),
  )

  <title>"History"</title>
  <h1>"History"</h1>
  <data_table.Search table={@table}/>
  <data_table.Table
    table={@table}
    label="Past runs"
    empty="Runs will be listed here once they've ended."
  >
    view cell(row, field) { <Cell row={row} field={field}/> }
  </data_table.Table>
  <data_table.Footer table={@table}/>
}

view Cell(row: PastRun, field: Str) {
  match field {
    "title" => <div>
      <a class="row-link" href="/runs/{row.id}">{row.title}</a>
      <small class="muted">{row.label}</small>
    </div>
    "ended_at" => <time>{locale.date_time(row.ended_at)}</time>
    "took" => "{locale.duration(row.ended_at - row.started_at)}"
    else => match (row.abandoned_at_step, row.has_rollback) {
      (none, false) => <span class="badge success">"Finished"</span>
      (none, true) => <span class="badge warning">"Rolled back"</span>
      (some(number), false) => <span class="badge danger">"Abandoned at step {number}"</span>
      (some(_), true) => <span class="badge danger">"Abandoned during rollback"</span>
    }
  }
}
