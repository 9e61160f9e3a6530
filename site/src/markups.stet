// The figures to pencil into a printed packet, to bring it up to date.
import extra/data_table
import ../../share/money
import ../../src/staircase { Markup }
import ./wording

pub view Markups(markups: List<Markup>) {
  var query = data_table.Query { page_size: 100 }
  live columns = [
    data_table.column("name", "Line"),
    data_table.column("department", "Department"),
    data_table.column("printed", "Cross out"),
    data_table.column("today", "Write in"),
    data_table.column("difference", "Difference"),
  ]
  live table =
    data_table.table(markups, markup => "{markup.line}", @columns, @query, on.query: @query = value)

  <div class="card stack">
    <p>"Only these lines differ from your copy."</p>
    <data_table.Table
      table={@table}
      label="Lines to mark up"
      empty="The changes canceled out, so every line in your copy is still right."
    >
      view cell(markup, field) {
        match field {
          "name" => <LineName markup={markup}/>
          "printed" => if markup.printed is some(printed) {
            if printed == markup.today { "No change" } else { <del>{money.exact(printed)}</del> }
          } else {
            <span class="badge">"New line"</span>
          }
          "today" => <strong>{money.exact(markup.today)}</strong>
          "difference" => <span class={wording.direction(markup.difference)}>
            {money.signed(markup.difference)}
          </span>
          else => <DepartmentName markup={markup}/>
        }
      }
    </data_table.Table>
    if @table.page_count > 1 { <data_table.Footer table={@table}/> }
  </div>
}

view LineName(markup: Markup) {
  <a href="/lines/{markup.line}">{markup.name}</a>
  if markup.printed_name is some(printed) and printed != markup.name {
    <small class="muted">" (printed as {printed})"</small>
  }
}

view DepartmentName(markup: Markup) {
  "{markup.department}"
  match markup.printed_department {
    some(printed) if printed == markup.department => {}
    some(printed) => <small class="muted">" (printed as {printed})"</small>
    none => <small class="muted">" (not in your copy)"</small>
  }
}
