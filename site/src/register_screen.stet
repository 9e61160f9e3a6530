// The whole register, to search, sort and filter.
import fields
import locale
import extra/data_table { DataTable }
import ../../share/bidi { isolated }
import ../../share/money
import ../../src/register { Change }
import ./change_card { RevenueBadge, what_happened }
import ./layout { Shell }
import ./wording

// The search reads a row's fields, and not what its cells draw, so a row has most of its wording
// too. The filters draw its fields as they are, so those are isolated.
data Row { change: Change, story: Text, difference: Text, side: Text }

Row is fields.Fields

view RegisterScreen() at "/register" in Shell {
  live changes = await Server.register.newest_first()
  live rows = @changes.map(change => Row {
    change: Change {
      ..change,
      line_name: isolated(change.line_name),
      department: isolated(change.department),
      reason: isolated(change.reason),
      author: isolated(change.author),
    },
    story: what_happened(change),
    difference: money.signed(change.difference),
    side: if change.side is :revenue { "Revenue" } else { "" },
  })

  live columns = [
    data_table.column("change.line_name", "Line", cell_class: "wrap", also_shows: ["side"]),
    data_table.column(
      "change.department",
      "Department",
      filter: true,
      hidden: true,
      cell_class: "wrap",
    ),
    data_table.column(
      "change.reason",
      "What and why",
      sortable: false,
      cell_class: "wrap",
      also_shows: ["story", "change.was", "change.now"],
    ),
    data_table.column("change.author", "Who", filter: true, cell_class: "wrap"),
    data_table.column("change.at", "When"),
    data_table.column("change.difference", "Change", also_shows: ["difference"]),
  ]
  live table = data_table.table(@rows, row => "{row.change.number}", @columns)

  <title>"The register"</title>
  <hgroup>
    <h1>"The register"</h1>
    <p>"Every entry that has been made. Nothing here is ever erased."</p>
  </hgroup>
  <div class="card">
    <DataTable table={@table} label="Entries" class="in-pane" empty="Nobody has made an entry yet.">
      view cell(row, field) {
        change = row.change
        match field {
          "change.line_name" => <span>
            <a href="/lines/{change.line}">{change.line_name}</a> " "
            <RevenueBadge side={change.side}/>
          </span>
          "change.reason" => <Story row={row}/>
          "change.at" => "{locale.moment_date(change.at)}"
          "change.difference" => <strong class={wording.direction(change.difference)}>
            {row.difference}
          </strong>
          else => "{@table.cell_text(row, field)}"
        }
      }
    </DataTable>
  </div>
}

view Story(row: Row) {
  <div class="story">
    <span>"“{row.change.reason}”"</span>
    <small class="muted">
      {row.story}
      if row.change.corrected_by is not none { " This was corrected later." }
    </small>
  </div>
}
