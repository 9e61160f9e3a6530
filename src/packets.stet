// Issuing packets, and reading them back as they were issued.
import calls { Seen }
import time
import server/backend { Staff, Tx, User }
import ../share/colors { Color }
import ../share/money { Usd }
import ../share/totals { Side, Totals }
import ./state { DepartmentId, EntryNumber, LineId, Note, Packet, PacketLine, PacketNumber, State }
import ./town
import ./unrecorded

// What tells one packet from another at a glance.
pub data Cover {
  key number: PacketNumber,
  name: Text,
  color: Color,
  meeting: time.Date,
  issued_at: Moment,
  totals: Totals,
  last_entry: EntryNumber,
  changes_since: Int,
  is_revalued: Bool,
  is_up_to_date: Bool,
}

pub fn Cover.new(db: State, number: PacketNumber, packet: Packet) -> Cover {
  Cover {
    number,
    name: packet.name,
    color: packet.color,
    meeting: packet.meeting,
    issued_at: packet.signature.at,
    totals: packet.totals(),
    last_entry: packet.last_entry,
    changes_since: db.entries.size() - packet.last_entry,
    is_revalued: unrecorded.is_revalued(packet, db),
    is_up_to_date: packet.last_entry == db.entries.size()
      and unrecorded.changes_since(packet, db).is_empty(),
  }
}

// It has the name, color, dates and totals of the packet with its number. It's called up to date
// just if all that it prints of the draft is the same today.
pub spec fn Cover.is_true_to(self, db: State) -> Bool {
  packet = db.packets.row(@number) else return false
  (@name, @color, @meeting) == (packet.name, packet.color, packet.meeting)
    and packet.has_totals(@totals)
    and (@issued_at, @last_entry) == (packet.signature.at, packet.last_entry)
    and @changes_since == db.entries.size() - packet.last_entry
    and @is_revalued == (@totals.has_revenue and @totals.taxable_value != db.town?.taxable_value)
    and @is_up_to_date == (@changes_since == 0 and unrecorded.are_as_printed(packet, db))
}

// What a packet would hold if it were issued now.
pub data Standing { packets_issued: Size, last_entry: EntryNumber, totals: Totals }

fn Standing.new(db: State) -> Standing {
  Standing { packets_issued: db.packets.size(), last_entry: db.entries.size(), totals: db.totals() }
}

pub data Shelf { newest_first: List<Cover>, standing: Standing }

export query shelf(_user: User, db: State) -> Shelf {
  // Every packet is there to tap, under its own color.
  claim succeeds and every cover in result.newest_first { cover.is_true_to(db) }
  claim every number: PacketNumber {
    if succeeds and db.packets.row(number) is not none {
      result.newest_first.any(cover => cover.number == number)
    }
  }

  claim succeeds and db.has_totals(result.standing.totals)

  Shelf {
    newest_first: db.packets.all().reversed().map(row => Cover(db, row.key(), row.value())),
    standing: Standing(db),
  }
}

export mutation issue(
  _clerk: Staff,
  edit db: State,
  edit tx: Tx,
  seen: Seen<Standing>,
  meeting: time.Date,
  note: Note = "",
) -> PacketNumber {
  // It's accepted just when the clerk saw the register as it is, there's something to print, and
  // the meeting is in the coming year.
  spec is_as_seen = seen.value.packets_issued == (old db).packets.size()
    and seen.value.last_entry == (old db).entries.size()
    and (old db).has_totals(seen.value.totals)
  spec has_draft = (old db).town is not none and (old db).lines.size() > 0
  spec is_coming = 0 <= time.days_between(time.date((old tx).now - 12h), meeting) <= 366
  claim succeeds == (is_as_seen and has_draft and is_coming)

  // It makes one packet, in the next color, with the date and the note that she gave.
  claim if succeeds {
    db.has_one_more_packet(old db)
      and result == db.packets.size()
      and db.packets.row(result) is some(packet)
      and (packet.color, packet.name) == colors.after(seen.value.packets_issued)
      and (packet.meeting, packet.note) == (meeting, note)
      and (packet.spending, packet.revenue)
        == (seen.value.totals.spending, seen.value.totals.revenue)
      and packet.town.taxable_value == seen.value.totals.taxable_value
  }

  seen.check_unchanged(
    Standing(db),
    "The register has changed since you saw it, so no packet was issued. Look it over, and try again.",
  )
  if db.lines.size() == 0 { fail calls.invalid("There are no lines to print yet.") }
  check_meeting(meeting, tx.now)
  db.issue_packet(town.saved_town(db), meeting, note, db.signature(tx))
}

// A packet can't be corrected, so this catches a mistyped date. The server doesn't know the town's
// time zone, so a day has only passed once it's over everywhere.
fn check_meeting(meeting: time.Date, now: Moment) {
  days_away = time.days_between(time.date(now - 12h), meeting)
  if days_away < 0 {
    fail calls.invalid("That date has already passed.", field: "meeting")
  }

  if days_away > 366 {
    fail calls.invalid("That's more than a year away.", field: "meeting")
  }
}

pub fn saved_packet(db: State, number: PacketNumber) -> Packet {
  db.packets.get(number) else fail calls.not_found("There's no such packet.")
}

// ## A packet as it's printed

pub data PrintedLine { key id: LineId, name: Text, amount: Usd }
pub data Section { key id: DepartmentId, name: Text, lines: List<PrintedLine>, total: Usd }

pub data Printout {
  name: Text,
  color: Color,
  town: Text,
  budget_year: Int,
  is_sample: Bool,
  meeting: time.Date,
  note: Text,
  issued_by: Text,
  issued_at: Moment,
  spending: List<Section>,
  revenue: List<Section>,
  totals: Totals,
}

export query printout(_user: User, db: State, number: PacketNumber) -> Printout {
  claim succeeds == (db.packets.row(number) is not none)
  claim if succeeds and db.packets.row(number) is some(packet) {
    result.has_cover_of(packet)
      and are_sections_of(result.spending, packet.lines.filter(line => line.side is :spending))
      and are_sections_of(result.revenue, packet.lines.filter(line => line.side is :revenue))
  }

  // Whoever adds up a side's printed departments gets its printed total.
  claim if succeeds and db.is_balanced() {
    result.spending.sum(section => section.total.units) == result.totals.spending.units
      and result.revenue.sum(section => section.total.units) == result.totals.revenue.units
  }

  printout_of(saved_packet(db, number))
}

// This is given nothing but the packet, so nothing that happens later can show in it.
fn printout_of(packet: Packet) -> Printout {
  Printout {
    name: packet.name,
    color: packet.color,
    town: packet.town.name,
    budget_year: packet.town.budget_year,
    is_sample: packet.town.is_sample,
    meeting: packet.meeting,
    note: packet.note,
    issued_by: packet.signature.name,
    issued_at: packet.signature.at,
    spending: sections_on(:spending, packet.lines),
    revenue: sections_on(:revenue, packet.lines),
    totals: packet.totals(),
  }
}

fn sections_on(side: Side, lines: [PacketLine]) -> List<Section> {
  sections_of(lines.filter(line => line.side == side))
}

fn sections_of(lines: [PacketLine]) -> List<Section> {
  claim are_sections_of(result, lines)
  claim result.sum(section => section.total.units) == lines.sum(line => line.amount.units)

  by_department = lines.group_by(line => line.department)
  proof sum_by_groups(lines, line => line.department, by_department, line => line.amount.units)
  sections = by_department.map((id, own) => Section {
    id,
    name: own[0].department_name,
    lines: own.map(line => PrintedLine { id: line.id, name: line.name, amount: line.amount }),
    total: Usd.units(own.sum(line => line.amount.units)),
  })

  sections.sorted_by(section => section.id)
}

// ## What the claims on a printout mean

spec fn Printout.has_cover_of(self, packet: Packet) -> Bool {
  (@name, @color, @meeting) == (packet.name, packet.color, packet.meeting)
    and packet.has_totals(@totals)
    and @town == packet.town.name
    and @budget_year == packet.town.budget_year
    and @is_sample == packet.town.is_sample
    and @note == packet.note
    and (@issued_by, @issued_at) == (packet.signature.name, packet.signature.at)
}

// Each department that has lines gets one section, with just those lines, in the clerk's order.
spec fn are_sections_of(sections: [Section], lines: [PacketLine]) -> Bool {
  are_in_order = every i in 1..sections.size { sections[i - 1].id < sections[i].id }
  leave_none_out = every line in lines { sections.any(section => section.id == line.department) }
  are_in_order and leave_none_out and every section in sections { section.has_own_lines(lines) }
}

spec fn Section.has_own_lines(self, lines: [PacketLine]) -> Bool {
  own = lines.filter(line => line.department == @id)
  own.first()?.department_name == @name
    and @lines == own.map(line => PrintedLine { id: line.id, name: line.name, amount: line.amount })
    and @total.units == @lines.sum(line => line.amount.units)
}
