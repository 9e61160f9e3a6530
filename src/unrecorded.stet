// What a packet prints that the clerk can change without an entry: its headings, and the taxable
// value. The register has no record of those changes, so they're found from the packet itself.
import ../share/tax_rate { TaxableValue }
import ./state { Packet, State }

// The first three are what the page calls new headings.
pub type UnrecordedChange =
  | town(printed: Text, today: Text)
  | year(printed: Int, today: Int)
  | department(printed: Text, today: Text)
  | taxable_value(printed: TaxableValue?, today: TaxableValue?)

pub fn changes_since(packet: Packet, db: State) -> List<UnrecordedChange> {
  claim result.is_empty() == are_as_printed(packet, db)

  var found = new_headings(packet, db)
  if is_revalued(packet, db) {
    found.push(:taxable_value(packet.town.taxable_value, db.town?.taxable_value))
  }

  found
}

fn new_headings(packet: Packet, db: State) -> List<UnrecordedChange> {
  claim result.is_empty() == are_headings_as_printed(packet, db)

  town = db.town else panic("a packet is only issued once there's a town")
  var found = List<UnrecordedChange>()
  if town.name != packet.town.name { found.push(:town(packet.town.name, town.name)) }
  if town.budget_year != packet.town.budget_year {
    found.push(:year(packet.town.budget_year, town.budget_year))
  }

  for line in packet.lines {
    today = db.department_name(line.department)
    if today == line.department_name { continue }
    renaming = UnrecordedChange.department(line.department_name, today)
    if not found.has(renaming) { found.push(renaming) }
  }

  found
}

// A packet with no revenue line prints no rate, so the taxable value makes no difference to it.
pub fn is_revalued(packet: Packet, db: State) -> Bool {
  packet.town.taxable_value != db.town?.taxable_value and packet.totals().has_revenue
}

// ## What the claims mean

// Apart from its own cover and its lines, this is all that a packet prints of the draft.
pub spec fn are_as_printed(packet: Packet, db: State) -> Bool {
  are_headings_as_printed(packet, db) and every line in packet.lines {
    if line.side is :revenue { db.town?.taxable_value == packet.town.taxable_value }
  }
}

spec fn are_headings_as_printed(packet: Packet, db: State) -> Bool {
  db.town?.name == packet.town.name
    and db.town?.budget_year == packet.town.budget_year
    and every line in packet.lines {
      db.departments.row(line.department)?.name == line.department_name
    }
}
