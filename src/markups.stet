// What to pencil into a copy to bring it up to date: its lines, subtotals, totals and rate. In each
// markup, `printed` is none if the copy doesn't have that figure.
import ../share/money { Usd }
import ../share/tax_rate { Rate }
import ../share/totals { Measure, Side, Totals }
import ./state { DepartmentId, LineId, Packet, State }

// Here and in a subtotal's, `printed_department` is none if the copy doesn't have the department on
// either side.
pub data LineMarkup {
  key line: LineId,
  side: Side,
  department_id: DepartmentId,
  department: Text,
  printed_department: Text?,
  name: Text,
  printed_name: Text?,
  printed: Usd?,
  today: Usd,
  difference: Usd,
}

pub data SubtotalMarkup {
  side: Side,
  department_id: DepartmentId,
  department: Text,
  printed_department: Text?,
  printed: Usd?,
  today: Usd,
}

pub data TotalMarkup { measure: Measure, printed: Usd?, today: Usd }

// `today` is none if the taxable value has been cleared, so that the copy's rate is just crossed
// out.
pub data RateMarkup { printed: Rate?, today: Rate? }

pub fn line_markups(db: State, packet: Packet) -> List<LineMarkup> {
  spec fits = packet.fits_into(db)
  claim result.all_distinct(markup => markup.line)
  claim every markup in result { markup.can_be_found_in(packet, db) }
  claim if fits {
    every markup in result { markup.is_true_to(db, packet) }
  }

  claim every id: LineId {
    if fits and line_as_printed(packet, id) != line_as_drafted(db, id) {
      result.any(it => it.line == id)
    }
  }

  by_id = Map.of(packet.lines, line => (line.id, copy line))
  draft = db.lines.all().to_list()
  prove draft.all_distinct(row => row.0)
  prove every id: LineId {
    if db.lines.row(id) is not none { draft.any(row => row.0 == id) }
  }

  var found = List<LineMarkup>()
  for done, (id, line) in draft {
    invariant found.all_distinct(markup => markup.line)
    invariant every markup in found { draft[..done].any(row => row.0 == markup.line) }
    invariant every row in draft[..done] {
      if fits and line_as_printed(packet, row.0) != line_as_drafted(db, row.0) {
        found.any(it => it.line == row.0)
      }
    }

    printed = by_id.get(id)
    if printed?.amount == line.amount and printed?.name == line.name { continue }
    first_in_section = packet.lines.first_where(it => it.department == line.department)
    found.push(LineMarkup {
      line: id,
      side: line.side,
      department_id: line.department,
      department: db.department_name(line.department),
      printed_department: first_in_section?.department_name,
      name: line.name,
      printed_name: printed?.name,
      printed: printed.map(it => Usd(it.amount)),
      today: line.amount,
      difference: Usd(line.amount) - (printed?.amount else 0),
    })
  }

  found
}

pub fn subtotal_markups(db: State, packet: Packet) -> List<SubtotalMarkup> {
  claim are_subtotal_markups(result, db, packet)

  subtotal_markups_on(:spending, db, packet) + subtotal_markups_on(:revenue, db, packet)
}

fn subtotal_markups_on(side: Side, db: State, packet: Packet) -> List<SubtotalMarkup> {
  claim result.all_distinct(it => it.department_id)
  claim every markup in result { markup.side == side and markup.is_true_to(db, packet) }
  claim every id: DepartmentId {
    if needs_markup(db, packet, id, side) { result.any(it => it.department_id == id) }
  }

  draft = db.lines.all().to_list().filter(row => row.1.side == side)
  departments = db.departments.all().keys()
  var found = List<SubtotalMarkup>()
  for done, id in departments {
    invariant found.all_distinct(it => it.department_id)
    invariant every markup in found {
      departments[..done].has(markup.department_id)
        and markup.side == side
        and markup.is_true_to(db, packet)
    }

    invariant every other in departments[..done] {
      if needs_markup(db, packet, other, side) { found.any(it => it.department_id == other) }
    }

    in_draft = draft.filter(row => row.1.department == id)
    in_copy = packet.lines.filter(line => line.department == id)
    on_side = in_copy.filter(line => line.side == side)
    prove in_draft.is_empty() == (drafted_cents(db, id, side) is none)
    if in_draft.is_empty() { continue }
    today = Usd.units(in_draft.sum(row => row.1.amount.units))
    printed: Usd? = if on_side.is_empty() {
      none
    } else {
      Usd.units(on_side.sum(line => line.amount.units))
    }

    prove today.units == drafted_cents(db, id, side)
    prove printed?.units == printed_cents(packet, id, side)
    prove needs_markup(db, packet, id, side) == (printed != today)
    if printed == today { continue }
    found.push(SubtotalMarkup {
      side,
      department_id: id,
      department: db.department_name(id),
      printed_department: in_copy.first()?.department_name,
      printed,
      today,
    })
  }

  found
}

// They come in the order that a packet prints them in.
pub fn total_markups(in_copy: Totals, in_draft: Totals) -> List<TotalMarkup> {
  claim are_total_markups(result, in_copy, in_draft)

  [Measure.spending, Measure.revenue, Measure.taxes].filter_map(measure => {
    (printed, today) = (total_as_printed(in_copy, measure), try total_as_printed(in_draft, measure))
    if printed == today { none } else { TotalMarkup { measure, printed, today } }
  })
}

// With no revenue line, the one total that's printed is spending.
fn total_as_printed(totals: Totals, measure: Measure) -> Usd? {
  if totals.has_revenue or measure is :spending { totals.figure(measure) } else { none }
}

pub fn rate_markup(in_copy: Totals, in_draft: Totals) -> RateMarkup? {
  claim is_rate_markup(result, in_copy, in_draft)

  (printed, today) = (in_copy.rate(), in_draft.rate())
  if printed == today { none } else { RateMarkup { printed, today } }
}

// ## What the claims on lines mean

// How a line reads. In a copy that doesn't have that line, it's none.
pub spec data Reading { name: [u8], cents: Int }

spec fn line_as_printed(packet: Packet, id: LineId) -> Reading? {
  line = try packet.lines.first_where(line => line.id == id)
  Reading { name: line.name.bytes, cents: line.amount.units }
}

pub spec fn line_as_penciled(packet: Packet, markups: [LineMarkup], id: LineId) -> Reading? {
  markup = markups.first_where(markup => markup.line == id) else return line_as_printed(packet, id)
  Reading { name: markup.name.bytes, cents: markup.today.units }
}

pub spec fn line_as_drafted(db: State, id: LineId) -> Reading? {
  line = try db.lines.row(id)
  Reading { name: line.name.bytes, cents: line.amount.units }
}

pub spec fn LineMarkup.is_true_to(self, db: State, packet: Packet) -> Bool {
  line = db.lines.row(@line) else return false
  printed = packet.lines.first_where(printed => printed.id == @line)
  line_as_printed(packet, @line) != line_as_drafted(db, @line)
    and (@side, @department_id) == (line.side, line.department)
    and @name == line.name
    and @today.units == line.amount.units
    and @printed_name == printed?.name
    and @printed?.units == printed?.amount.units
    and @difference.units == @today.units - (printed?.amount.units else 0)
    and db.departments.row(line.department)?.name == @department
}

// The heading is the one that the printout gives the line's department, if it has that department.
pub spec fn LineMarkup.can_be_found_in(self, packet: Packet, db: State) -> Bool {
  line = db.lines.row(@line) else return false
  section = packet.lines.filter(printed => printed.department == line.department)
  @printed_department == section.first()?.department_name
}

// ## What the claims on subtotals, totals and the rate mean

// Each subtotal that differs from the copy or is missing from it is marked up once, and no other.
pub spec fn are_subtotal_markups(markups: [SubtotalMarkup], db: State, packet: Packet) -> Bool {
  leave_none_out = every id: DepartmentId, side: Side {
    if needs_markup(db, packet, id, side) {
      markups.any(it => it.department_id == id and it.side == side)
    }
  }

  leave_none_out
    and markups.all_distinct(it => (it.department_id, it.side))
    and every markup in markups { markup.is_true_to(db, packet) }
}

spec fn needs_markup(db: State, packet: Packet, id: DepartmentId, side: Side) -> Bool {
  today = drafted_cents(db, id, side)
  db.departments.row(id) is not none
    and today is not none
    and today != printed_cents(packet, id, side)
}

spec fn SubtotalMarkup.is_true_to(self, db: State, packet: Packet) -> Bool {
  @printed != @today
    and @today.units == drafted_cents(db, @department_id, @side)
    and @printed?.units == printed_cents(packet, @department_id, @side)
    and db.departments.row(@department_id)?.name == @department
    and @printed_department
      == packet.lines.filter(line => line.department == @department_id).first()?.department_name
}

spec fn drafted_cents(db: State, id: DepartmentId, side: Side) -> Int? {
  own = db.lines.entries().filter(row => row.1.side == side).filter(row => row.1.department == id)
  if own.is_empty() { none } else { own.sum(row => row.1.amount.units) }
}

spec fn printed_cents(packet: Packet, id: DepartmentId, side: Side) -> Int? {
  own = packet.lines.filter(line => line.department == id).filter(line => line.side == side)
  if own.is_empty() { none } else { own.sum(line => line.amount.units) }
}

// The same goes for the totals.
pub spec fn are_total_markups(markups: [TotalMarkup], in_copy: Totals, in_draft: Totals) -> Bool {
  leave_none_out = every measure: Measure {
    today = cents_shown(in_draft, measure)
    if today is not none and today != cents_shown(in_copy, measure) {
      markups.any(it => it.measure == measure)
    }
  }

  leave_none_out and markups.all_distinct(it => it.measure) and every markup in markups {
    markup.printed != markup.today
      and markup.today.units == cents_shown(in_draft, markup.measure)
      and markup.printed?.units == cents_shown(in_copy, markup.measure)
  }
}

spec fn cents_shown(totals: Totals, measure: Measure) -> Int? {
  match measure {
    :spending => totals.spending.units
    :revenue if totals.has_revenue => totals.revenue.units
    :taxes if totals.has_revenue => totals.spending.units - totals.revenue.units
    else => none
  }
}

// Once any markup is penciled in, the copy has a rate that's right for today's taxes, on today's
// taxable value. There's only a markup if that changes the copy.
pub spec fn is_rate_markup(markup: RateMarkup?, in_copy: Totals, in_draft: Totals) -> Bool {
  (printed, penciled) = match markup {
    some(found) => (found.printed, found.today)
    none => (in_copy.rate(), in_copy.rate())
  }

  is_rate_of(printed, in_copy)
    and is_rate_of(penciled, in_draft)
    and (markup is none or printed != penciled)
}

// No rate is right just when there's no revenue line or no taxable value.
spec fn is_rate_of(shown: Rate?, totals: Totals) -> Bool {
  if not totals.has_revenue or totals.taxable_value is none { return shown is none }
  rate = shown else return false
  rate.taxable_value == totals.taxable_value
    and rate.just_raises(totals.spending.units - totals.revenue.units)
}
