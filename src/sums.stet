// The subtotals and totals to pencil into a copy, so that nobody has to add them up again. In each
// markup, `printed` is none if the copy doesn't have that figure.
import ../share/money { Usd }
import ../share/totals { Measure, Side, Totals }
import ./state { DepartmentId, Packet, State }

// `printed_department` is none if the copy doesn't have the department on either side.
pub data SubtotalMarkup {
  side: Side,
  department_id: DepartmentId,
  department: Text,
  printed_department: Text?,
  printed: Usd?,
  today: Usd,
}

pub data TotalMarkup { measure: Measure, printed: Usd?, today: Usd }

pub fn subtotal_markups(db: State, packet: Packet) -> List<SubtotalMarkup> {
  claim are_subtotal_markups(result, db, packet)

  draft = db.lines.all().to_list()
  var found = List<SubtotalMarkup>()
  for (id, department) in db.departments.all().to_list() {
    own_lines = draft.filter(row => row.1.department == id)
    own_printed = packet.lines.filter(line => line.department == id)
    for side in Side.all {
      today = subtotal(own_lines.filter(row => row.1.side == side).map(row => row.1.amount.units))
        else continue
      printed =
        subtotal(own_printed.filter(line => line.side == side).map(line => line.amount.units))
      if printed == today { continue }
      found.push(SubtotalMarkup {
        side,
        department_id: id,
        department: department.name,
        printed_department: own_printed.first()?.department_name,
        printed,
        today,
      })
    }
  }

  found
}

// A department has no subtotal on a side where it has no lines.
fn subtotal(cents: [Int]) -> Usd? {
  if cents.is_empty() { none } else { Usd.units(cents.sum()) }
}

// They come in the order that a packet prints them in.
pub fn total_markups(in_copy: Totals, in_draft: Totals) -> List<TotalMarkup> {
  claim are_total_markups(result, in_copy, in_draft)

  [Measure.spending, Measure.revenue, Measure.taxes].filter_map(measure => {
    (printed, today) = (as_printed(in_copy, measure), try as_printed(in_draft, measure))
    if printed == today { none } else { TotalMarkup { measure, printed, today } }
  })
}

// With no revenue line, the one total that's printed is spending.
fn as_printed(totals: Totals, measure: Measure) -> Usd? {
  if totals.has_revenue or measure is :spending { totals.figure(measure) } else { none }
}

// ## What the claims mean

// Each subtotal that differs from the copy or is missing from it is marked up once, and no other.
pub spec fn are_subtotal_markups(markups: [SubtotalMarkup], db: State, packet: Packet) -> Bool {
  leave_none_out = every id: DepartmentId, side: Side {
    today = drafted_cents(db, id, side)
    if db.departments.row(id) is not none
        and today is not none
        and today != printed_cents(packet, id, side) {
      markups.any(it => it.department_id == id and it.side == side)
    }
  }

  leave_none_out
    and markups.all_distinct(it => (it.department_id, it.side))
    and every markup in markups { markup.is_true_to(db, packet) }
}

spec fn SubtotalMarkup.is_true_to(self, db: State, packet: Packet) -> Bool {
  @printed != @today
    and @today.units == drafted_cents(db, @department_id, @side)
    and @printed?.units == printed_cents(packet, @department_id, @side)
    and db.departments.row(@department_id)?.name == @department
    and @printed_department
      == packet.lines.filter(line => line.department == @department_id).first()?.department_name
}

spec fn drafted_cents(db: State, id: DepartmentId, side: Side) -> Int? {
  own = db.lines.entries().filter(row => row.1.department == id).filter(row => row.1.side == side)
  if own.is_empty() { none } else { own.sum(row => row.1.amount.units) }
}

spec fn printed_cents(packet: Packet, id: DepartmentId, side: Side) -> Int? {
  own = packet.lines.filter(line => line.department == id).filter(line => line.side == side)
  if own.is_empty() { none } else { own.sum(line => line.amount.units) }
}

// The same goes for the totals.
pub spec fn are_total_markups(markups: [TotalMarkup], in_copy: Totals, in_draft: Totals) -> Bool {
  leave_none_out = every measure: Measure {
    today = cents_shown(in_draft, measure)
    if today is not none and today != cents_shown(in_copy, measure) {
      markups.any(it => it.measure == measure)
    }
  }

  leave_none_out and markups.all_distinct(it => it.measure) and every markup in markups {
    markup.printed != markup.today
      and markup.today.units == cents_shown(in_draft, markup.measure)
      and markup.printed?.units == cents_shown(in_copy, markup.measure)
  }
}

spec fn cents_shown(totals: Totals, measure: Measure) -> Int? {
  match measure {
    :spending => totals.spending.units
    :revenue if totals.has_revenue => totals.revenue.units
    :taxes if totals.has_revenue => totals.spending.units - totals.revenue.units
    else => none
  }
}
