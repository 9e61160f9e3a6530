// The whole register, to search, sort and filter.
import locale
import extra/data_table { DataTable }
import ../../share/money
import ../../src/register { Change }
import ./change_card { what_happened }
import ./layout { Shell }
import ./wording

view RegisterScreen() at "/register" in Shell {
  live changes = await Server.register.newest_first()
  live columns = [
    data_table.column("line_name", "Line", cell_class: "wrap"),
    data_table.column("department", "Department", filter: true, hidden: true),
    data_table.column("reason", "What and why", sortable: false, cell_class: "wrap"),
    data_table.column("author", "Who", filter: true),
    data_table.column("at", "When"),
    data_table.column("difference", "Change"),
  ]
  live table = data_table.table(@changes, change => "{change.number}", @columns)

  <title>"The register"</title>
  <hgroup>
    <h1>"The register"</h1>
    <p>"Every entry that has been made. Nothing here is ever erased."</p>
  </hgroup>
  <div class="card">
    <DataTable table={@table} label="Entries" empty="Nobody has made an entry yet.">
      view cell(change, field) {
        match field {
          "line_name" => <a href="/lines/{change.line}">{change.line_name}</a>
          "reason" => <Story change={change}/>
          "at" => "{locale.moment_date(change.at)}"
          "difference" => <strong class={wording.direction(change.difference)}>
            {money.signed(change.difference)}
          </strong>
          else => "{@table.cell_text(change, field)}"
        }
      }
    </DataTable>
  </div>
}

view Story(change: Change) {
  <div class="story">
    <span>"“{change.reason}”"</span>
    <small class="muted">
      {what_happened(change)}
      if change.corrected_by is not none { " This was corrected later." }
    </small>
  </div>
}
