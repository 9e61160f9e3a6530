// What has changed since a packet was issued.
import fields
import server/backend { User }
import ../share/money { Usd }
import ./headings { NewHeading }
import ./packets { Cover }
import ./register { Change }
import ./state { EntryNumber, LineId, Packet, PacketNumber, State }

// A line that's no longer as it was printed. `printed` is none for one that has been added since,
// and `printed_department` is none if its whole department has.
pub data Markup {
  key line: LineId,
  department: Text,
  printed_department: Text?,
  name: Text,
  printed_name: Text?,
  printed: Usd?,
  today: Usd,
  difference: Usd,
}

pub Markup is fields.Fields

pub data Staircase {
  packet: Cover,
  steps: List<Change>,  // oldest first
  today: Usd,
  later_packets: List<Cover>,
  markups: List<Markup>,
  new_headings: List<NewHeading>,
}

export query since(_user: User, db: State, number: PacketNumber) -> Staircase {
  // It starts from the packet that was asked for.
  claim succeeds == (db.packets.row(number) is not none)
  claim if succeeds {
    result.packet.number == number and result.packet.is_true_to(db)
  }

  // The old total plus the steps is today's total, to the cent.
  claim if succeeds and db.is_balanced() {
    result.packet.totals.spending.units + result.steps.sum(step => step.difference.units)
      == result.today.units
  }

  // Those are the packet's own total, and the sum of today's lines.
  claim if succeeds {
    db.packets.row(number)?.spending == result.packet.totals.spending
      and result.today.units == db.cents_in_lines(:spending)
  }

  // No entry is left out, not even two that cancel each other, and none is shown twice.
  claim if succeeds and db.is_balanced() and db.packets.row(number) is some(held) {
    result.steps.size == db.entries.size() - held.last_entry
      and every i in 0..result.steps.size { result.steps[i].number == held.last_entry + 1 + i }
  }

  // Each step has its entry's line, author, date, reason and amounts.
  claim if succeeds {
    every step in result.steps { step.is_true_to(db) }
  }

  // The running total on a step is the packet's total plus the steps so far.
  claim if succeeds and db.is_balanced() {
    every i, step in result.steps {
      step.total_after.units
        == result.packet.totals.spending.units + result.steps[..i + 1].sum(it => it.difference.units)
    }
  }

  // A copy with its markups penciled in is today's draft, line by line.
  claim if succeeds and db.is_one_history() and db.packets.row(number) is some(held) {
    every id: LineId { as_penciled(held, result.markups, id) == as_drafted(db, id) }
  }

  // A line is marked up once, only if it differs, and with what's really there to cross out.
  claim if succeeds and db.is_one_history() and db.packets.row(number) is some(held) {
    result.markups.all_distinct(markup => markup.line)
      and every markup in result.markups { markup.is_true_to(db, held) }
  }

  // A member has no ids to go by, so a markup names the heading that's on their paper.
  claim if succeeds and db.packets.row(number) is some(held) {
    every markup in result.markups { markup.can_be_found_in(held, db) }
  }

  // Nothing has to be penciled in that no step explains.
  claim if succeeds and db.is_balanced() and db.is_one_history() {
    every markup in result.markups { result.steps.any(step => step.line == markup.line) }
  }

  packet = packets.saved_packet(db, number)
  (steps, to_mark) = (steps_after(db, packet.last_entry), markups(db, packet))

  // The step that explains a markup is its line's latest entry.
  prove every markup in to_mark {
    if db.is_balanced() and db.is_one_history() {
      db.lines.row(markup.line) is some(line)
        and packet.last_entry < line.last_entry <= db.entries.size()
        and steps[line.last_entry - packet.last_entry - 1].line == markup.line
    }
  }

  Staircase {
    packet: Cover(db, number, packet),
    steps,
    today: db.totals().spending,
    later_packets: db.packets.all().after(number).map(row => Cover(db, row.key(), row.value())),
    markups: to_mark,
    new_headings: headings.new_since(packet, db),
  }
}

fn steps_after(db: State, start: EntryNumber) -> List<Change> {
  spec end = db.entries.size()
  spec is_sound = db.is_balanced() and 0 <= start <= end
  claim if is_sound { result.size == end - start }
  claim every i, step in result { step.number == start + 1 + i and step.is_true_to(db) }
  claim if is_sound {
    db.cents_after(:spending, start) + result.sum(step => step.difference.units)
      == db.cents_after(:spending, end)
  }

  var steps = List<Change>()
  for previous in start..db.entries.size() {
    invariant every i, step in steps { step.number == start + 1 + i and step.is_true_to(db) }
    invariant steps.size == previous - start
    invariant if is_sound {
      db.cents_after(:spending, start) + steps.sum(step => step.difference.units)
        == db.cents_after(:spending, previous)
    }

    steps.push(Change(db, previous + 1))
  }

  steps
}

// The lines come in the order that a packet prints them in.
fn markups(db: State, packet: Packet) -> List<Markup> {
  spec fits = packet.fits_into(db)
  claim result.all_distinct(markup => markup.line)
  claim every markup in result { markup.can_be_found_in(packet, db) }
  claim if fits {
    every markup in result { markup.is_true_to(db, packet) }
  }

  claim every id: LineId {
    if fits and as_printed(packet, id) != as_drafted(db, id) { result.any(it => it.line == id) }
  }

  by_id = Map.of(packet.lines, line => (line.id, copy line))
  draft = db.lines.all().to_list().sorted_by(((_, line)) => line.department)
  prove draft.all_distinct(row => row.0)
  prove every id: LineId {
    if db.lines.row(id) is not none { draft.any(row => row.0 == id) }
  }

  var found = List<Markup>()
  for done, (id, line) in draft {
    invariant found.all_distinct(markup => markup.line)
    invariant every markup in found { draft[..done].any(row => row.0 == markup.line) }
    invariant every row in draft[..done] {
      if fits and as_printed(packet, row.0) != as_drafted(db, row.0) {
        found.any(it => it.line == row.0)
      }
    }

    printed = by_id.get(id)
    if printed?.amount == line.amount and printed?.name == line.name { continue }
    first_in_section = packet.lines.first_where(it => it.department == line.department)
    found.push(Markup {
      line: id,
      department: db.department_name(line.department),
      printed_department: first_in_section?.department_name,
      name: line.name,
      printed_name: printed?.name,
      printed: printed.map(it => Usd(it.amount)),
      today: line.amount,
      difference: Usd(line.amount) - (printed?.amount else 0),
    })
  }

  found
}

// ## What the claims on markups mean

// How a line reads. In a copy that doesn't have that line, it's none.
spec data Reading { name: [u8], cents: Int }

spec fn as_printed(packet: Packet, id: LineId) -> Reading? {
  line = try packet.lines.first_where(line => line.id == id)
  Reading { name: line.name.bytes, cents: line.amount.units }
}

spec fn as_penciled(packet: Packet, markups: [Markup], id: LineId) -> Reading? {
  markup = markups.first_where(markup => markup.line == id) else return as_printed(packet, id)
  Reading { name: markup.name.bytes, cents: markup.today.units }
}

spec fn as_drafted(db: State, id: LineId) -> Reading? {
  line = try db.lines.row(id)
  Reading { name: line.name.bytes, cents: line.amount.units }
}

spec fn Markup.is_true_to(self, db: State, packet: Packet) -> Bool {
  line = db.lines.row(@line) else return false
  printed = packet.lines.first_where(printed => printed.id == @line)
  as_printed(packet, @line) != as_drafted(db, @line)
    and @name == line.name
    and @today.units == line.amount.units
    and @printed_name == printed?.name
    and @printed?.units == printed?.amount.units
    and @difference.units == @today.units - (printed?.amount.units else 0)
    and db.departments.row(line.department)?.name == @department
}

// The heading is the one that the printout gives the line's department, if it has that department.
spec fn Markup.can_be_found_in(self, packet: Packet, db: State) -> Bool {
  line = db.lines.row(@line) else return false
  section = packet.lines.filter(printed => printed.department == line.department)
  @printed_department == section.first()?.department_name
}
