// Issuing packets, and reading them back as they were issued.
import calls { Seen }
import time
import server/backend { Staff, Tx, User }
import ../share/colors { Color }
import ../share/money { Usd }
import ./state { DepartmentId, EntryNumber, LineId, Note, Packet, PacketNumber, State }
import ./town

// What tells one packet from another at a glance.
pub data Cover {
  key number: PacketNumber,
  name: Text,
  color: Color,
  meeting: time.Date,
  issued_at: Moment,
  total: Usd,
  last_entry: EntryNumber,
  changes_since: Int,
}

pub fn Cover.new(db: State, number: PacketNumber, packet: Packet) -> Cover {
  Cover {
    number,
    name: packet.name,
    color: packet.color,
    meeting: packet.meeting,
    issued_at: packet.signature.at,
    total: packet.total,
    last_entry: packet.last_entry,
    changes_since: db.entries.size() - packet.last_entry,
  }
}

// What a packet would hold if it were issued now.
pub data Standing { packets_issued: Size, last_entry: EntryNumber, total: Usd }

fn Standing.new(db: State) -> Standing {
  Standing { packets_issued: db.packets.size(), last_entry: db.entries.size(), total: db.total() }
}

pub data Shelf { newest_first: List<Cover>, standing: Standing }

export query shelf(_user: User, db: State) -> Shelf {
  Shelf {
    newest_first: db.packets.all().reversed().map(row => Cover(db, row.key(), row.value())),
    standing: Standing(db),
  }
}

export mutation issue(
  _clerk: Staff,
  edit db: State,
  edit tx: Tx,
  seen: Seen<Standing>,
  meeting: time.Date,
  note: Note = "",
) -> PacketNumber {
  seen.check_unchanged(
    Standing(db),
    "The register has changed since you saw it, so no packet was issued. Look it over, and try again.",
  )
  if db.lines.size() == 0 { fail calls.invalid("There are no lines to print yet.") }
  check_meeting(meeting, tx.now)
  db.issue_packet(town.saved_town(db), meeting, note, db.signature(tx))
}

// A packet can't be corrected, so this catches a mistyped date. The server doesn't know the town's
// time zone, so a day has only passed once it's over everywhere.
fn check_meeting(meeting: time.Date, now: Moment) {
  days_away = time.days_between(time.date(now - 12h), meeting)
  if days_away < 0 {
    fail calls.invalid("That date has already passed.", field: "meeting")
  }

  if days_away > 366 {
    fail calls.invalid("That's more than a year away.", field: "meeting")
  }
}

pub fn saved_packet(db: State, number: PacketNumber) -> Packet {
  db.packets.get(number) else fail calls.not_found("There's no such packet.")
}

// ## A packet as it's printed

pub data PrintedLine { key id: LineId, name: Text, amount: Usd }
pub data Section { key id: DepartmentId, name: Text, lines: List<PrintedLine>, total: Usd }

pub data Printout {
  name: Text,
  color: Color,
  town: Text,
  budget_year: Int,
  is_sample: Bool,
  meeting: time.Date,
  note: Text,
  issued_by: Text,
  issued_at: Moment,
  sections: List<Section>,
  total: Usd,
}

export query printout(_user: User, db: State, number: PacketNumber) -> Printout {
  printout_of(saved_packet(db, number))
}

// This is given nothing but the packet, so nothing that happens later can show in it.
fn printout_of(packet: Packet) -> Printout {
  var sections = Map<DepartmentId, Section>()
  for line in packet.lines.sorted_by(line => line.department) {
    empty = Section { id: line.department, name: line.department_name, lines: [], total: 0 }
    edit section = sections.get_or_insert(line.department, empty)
    section.lines.push(PrintedLine { id: line.id, name: line.name, amount: line.amount })
    section.total += line.amount
  }

  Printout {
    name: packet.name,
    color: packet.color,
    town: packet.town.name,
    budget_year: packet.town.budget_year,
    is_sample: packet.town.is_sample,
    meeting: packet.meeting,
    note: packet.note,
    issued_by: packet.signature.name,
    issued_at: packet.signature.at,
    sections: sections.values(),
    total: packet.total,
  }
}
