// The figures to pencil into a printed packet, to bring it up to date.
import fields
import extra/data_table
import ../../share/bidi { isolated }
import ../../share/money { Usd }
import ../../share/tax_rate
import ../../share/totals { Side }
import ../../src/markups { LineMarkup, RateMarkup, SubtotalMarkup, TotalMarkup }
import ../../src/staircase { Staircase }
import ./change_card { RevenueBadge }
import ./wording

type Kind = line(id: Int, side: Side) | subtotal | total | rate(basis: Text)

// The part of a printout that a row is in.
type Group = department(id: Int, side: Side) | totals

// What's `printed` is none if the copy doesn't have it. Only a rate can be missing `today`.
data Row {
  id: Text,
  kind: Kind,
  group: Group,
  name: Text,
  printed_name: Text? = none,
  department: Text,
  printed_department: Text?,
  printed: Usd?,
  today: Usd?,
  difference: Usd?,
}

Row is fields.Fields

pub view Markups(stairs: Staircase) {
  var query = data_table.Query { page_size: 100 }
  live rows = in_printed_order(stairs)
  live columns = [
    data_table.column("name", "Line", cell_class: "wrap"),
    data_table.column("department", "Department", cell_class: "wrap"),
    data_table.column("printed", "Cross out"),
    data_table.column("today", "Write in"),
    data_table.column("difference", "Difference"),
  ]
  live table =
    data_table.table(@rows, row => copy row.id, @columns, @query, on.query: @query = value)
  live first_rows = first_of_each_group(@table.page)

  <div class="card stack">
    <p>"Only these differ from your copy."</p>
    <data_table.Table
      table={@table}
      label="Lines to mark up"
      class="in-pane"
      empty="The changes canceled out, so every line in your copy is still right."
    >
      view row(index, row) {
        if @table.sorts.is_empty() and @first_rows.has(row.id) {
          <tr class="group">
            <th colspan={@columns.size}>{row.record.heading(stairs.has_revenue)}</th>
          </tr>
        }
        <data_table.TableRow table={@table} index={index} row={row} cell={Cell}/>
      }
    </data_table.Table>
    if @table.page_count > 1 { <data_table.Footer table={@table}/> }
  </div>
}

// The id of each group's first row on this page, so that one which runs on is headed again.
fn first_of_each_group(page: [data_table.Row<Row>]) -> List<Text> {
  page.group_by(row => row.record.group).map((_, rows) => copy rows[0].id)
}

fn Row.heading(self, names_sides: Bool) -> Text {
  match @group {
    :department(_, side) if names_sides => "{isolated(@department)} {side.name}"
    :department(_, _) => isolated(@department)
    :totals => "Totals"
  }
}

view Cell(row: Row, field: Text) {
  match field {
    "name" => <RowName row={row}/>
    "printed" => if row.printed is some(printed) {
      if printed == row.today {
        "No change"
      } else {
        <del><Amount text={wording.total(printed)}/></del>
      }
    } else {
      <span class="badge">"New {row.kind.noun()}"</span>
    }
    "today" => <strong><Amount text={row.today.map(wording.total) else "No rate"}/></strong>
    "difference" => if row.difference is some(difference) {
      <Amount text={money.signed(difference)} class={wording.direction(difference)}/>
    }
    else => <DepartmentName row={row}/>
  }
}

view Amount(text: Text, ...span) {
  <span class="amount" style.--characters={text.cut(' ').0.char_count()} ...>{text}</span>
}

table Kind.noun(self) -> Str {
  :line(_, _) => "line"
  :subtotal   => "subtotal"
  :total      => "total"
  :rate(_)    => "rate"
}

// A printout has spending and then revenue, each by department, and ends with the totals and
// the rate. A subtotal is in its department's heading, so it comes before the lines.
fn in_printed_order(stairs: Staircase) -> List<Row> {
  subtotals = stairs.subtotal_markups.map(
    it => ((Int(it.side), it.department_id, 0), subtotal_row(it, stairs))
  )
  lines = stairs.markups.map(it => ((Int(it.side), it.department_id, it.line), line_row(it)))
  var rows = (subtotals + lines).sorted_by(it => it.0).map(it => copy it.1)
    + stairs.total_markups.map(it => total_row(it, stairs))
  if stairs.rate_markup is some(markup) { rows.push(rate_row(markup)) }
  rows
}

fn line_row(markup: LineMarkup) -> Row {
  Row {
    id: "line {markup.line}",
    kind: :line(markup.line, markup.side),
    group: :department(markup.department_id, markup.side),
    name: markup.name,
    printed_name: markup.printed_name,
    department: markup.department,
    printed_department: markup.printed_department,
    printed: markup.printed,
    today: markup.today,
    difference: markup.difference,
  }
}

fn subtotal_row(markup: SubtotalMarkup, stairs: Staircase) -> Row {
  Row {
    id: "{markup.side.name} of {markup.department_id}",
    kind: :subtotal,
    group: :department(markup.department_id, markup.side),
    name: if stairs.has_revenue { "{markup.side.label} subtotal" } else { "Subtotal" },
    department: markup.department,
    printed_department: markup.printed_department,
    printed: markup.printed,
    today: markup.today,
    difference: markup.today - (markup.printed else 0),
  }
}

// A total that the copy lacks has no difference, which would read as if taxes had been $0.
fn total_row(markup: TotalMarkup, stairs: Staircase) -> Row {
  name = if markup.measure is :taxes { "To be raised by taxes" } else { markup.measure.label }
  is_the_one_total = markup.measure is :spending and not stairs.packet.totals.has_revenue
  Row {
    id: markup.measure.name,
    kind: :total,
    group: :totals,
    name: if stairs.has_revenue { name } else { "Total" },
    printed_name: if is_the_one_total { "Total" } else { none },
    department: "All departments",
    printed_department: "All departments",
    printed: markup.printed,
    today: markup.today,
    difference: markup.printed.map(printed => markup.today - printed),
  }
}

// A new rate would be wrong beside the old taxable value, so the row gives the one that it's on.
fn rate_row(markup: RateMarkup) -> Row {
  var basis = "per $1,000"
  if markup.today is some(rate) {
    basis += ", on a taxable value of {tax_rate.value_text(rate.taxable_value)}"
    if markup.printed?.taxable_value is some(printed) and printed != rate.taxable_value {
      basis += " (printed as {tax_rate.value_text(printed)})"
    }
  }

  (printed, today) = (markup.printed?.per_thousand, markup.today?.per_thousand)
  Row {
    id: "rate",
    kind: :rate(basis),
    group: :totals,
    name: "Tax rate",
    department: "All departments",
    printed_department: "All departments",
    printed,
    today,
    difference: if (printed, today) is (some(was), some(now)) { now - was } else { none },
  }
}

view RowName(row: Row) {
  <span>
    if row.kind is :line(id, side) {
      <a href="/lines/{id}">{isolated(row.name)}</a>
      if side is :revenue { " " <RevenueBadge side={side}/> }
    } else {
      <strong>{row.name}</strong>
      if row.kind is :rate(basis) { <small class="muted basis">" {basis}"</small> }
    }
    if row.printed_name is some(printed) and printed != row.name {
      <small class="muted">" (printed as {isolated(printed)})"</small>
    }
  </span>
}

view DepartmentName(row: Row) {
  "{isolated(row.department)}"
  match row.printed_department {
    some(printed) if printed == row.department => {}
    some(printed) => <small class="muted">" (printed as {isolated(printed)})"</small>
    none => <small class="muted">" (not in your copy)"</small>
  }
}
