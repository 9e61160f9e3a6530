// A packet's headings are the town's name, the year, its departments' names and the taxable value.
// The clerk changes those without an entry, so they're compared with the packet itself.
import ../share/tax_rate { TaxableValue }
import ./state { Packet, State }

pub type NewHeading =
  | town(printed: Text, today: Text)
  | year(printed: Int, today: Int)
  | department(printed: Text, today: Text)
  | taxable_value(printed: TaxableValue?, today: TaxableValue?)

pub fn new_since(packet: Packet, db: State) -> List<NewHeading> {
  claim result.is_empty() == are_as_printed(packet, db)

  town = db.town else panic("a packet is only issued once there's a town")
  var found = List<NewHeading>()
  if town.name != packet.town.name { found.push(:town(packet.town.name, town.name)) }
  if town.budget_year != packet.town.budget_year {
    found.push(:year(packet.town.budget_year, town.budget_year))
  }

  for line in packet.lines {
    today = db.department_name(line.department)
    if today == line.department_name { continue }
    renaming = NewHeading.department(line.department_name, today)
    if not found.has(renaming) { found.push(renaming) }
  }

  if is_revalued(packet, db) {
    found.push(:taxable_value(packet.town.taxable_value, town.taxable_value))
  }

  found
}

// A packet with no revenue line prints no rate, so the taxable value makes no difference to it.
pub fn is_revalued(packet: Packet, db: State) -> Bool {
  packet.town.taxable_value != db.town?.taxable_value and packet.totals().has_revenue
}

// Apart from its own cover and its lines, this is all that a packet prints of the draft.
pub spec fn are_as_printed(packet: Packet, db: State) -> Bool {
  db.town?.name == packet.town.name
    and db.town?.budget_year == packet.town.budget_year
    and every line in packet.lines {
      db.departments.row(line.department)?.name == line.department_name
        and if line.side is :revenue { db.town?.taxable_value == packet.town.taxable_value }
    }
}
