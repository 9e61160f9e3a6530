// What has changed since a packet was issued.
import fields
import server/backend { User }
import ../share/money { Usd }
import ./packets { Cover }
import ./register { Change }
import ./state { EntryNumber, LineId, Packet, PacketNumber, State }

// A line that's no longer as it was printed. `printed` is none for one that has been added since.
pub data Markup {
  key line: LineId,
  department: Text,
  name: Text,
  printed_name: Text?,
  printed: Usd?,
  today: Usd,
  difference: Usd,
}

pub Markup is fields.Fields

pub data Staircase {
  packet: Cover,
  steps: List<Change>,  // oldest first
  today: Usd,
  later_packets: List<Cover>,
  markups: List<Markup>,
}

export query since(_user: User, db: State, number: PacketNumber) -> Staircase {
  // The old total plus the steps is today's total, to the cent.
  claim if succeeds and db.is_balanced() {
    result.packet.total.units + result.steps.sum(step => step.difference.units)
      == result.today.units
  }

  // Those are the packet's own total, and the sum of today's lines.
  claim if succeeds {
    db.packets.row(number)?.total == result.packet.total
      and result.today.units == db.cents_in_lines()
  }

  // No entry is left out, not even two that cancel each other, and none is shown twice.
  claim if succeeds and db.is_balanced() and db.packets.row(number) is some(held) {
    result.steps.size == db.entries.size() - held.last_entry
      and every i in 0..result.steps.size { result.steps[i].number == held.last_entry + 1 + i }
  }

  // Each step has its entry's line, author, date, reason and amounts.
  claim if succeeds {
    every step in result.steps { step.is_true_to(db) }
  }

  // The running total on a step is the packet's total plus the steps so far.
  claim if succeeds and db.is_balanced() {
    every i, step in result.steps {
      step.total_after.units
        == result.packet.total.units + result.steps[..i + 1].sum(it => it.difference.units)
    }
  }

  packet = packets.saved_packet(db, number)
  Staircase {
    packet: Cover(db, number, packet),
    steps: steps_after(db, packet.last_entry),
    today: db.total(),
    later_packets: db.packets.all().after(number).map(row => Cover(db, row.key(), row.value())),
    markups: markups(db, packet),
  }
}

fn steps_after(db: State, start: EntryNumber) -> List<Change> {
  spec end = db.entries.size()
  spec is_sound = db.is_balanced() and 0 <= start <= end
  claim if is_sound { result.size == end - start }
  claim every i, step in result { step.number == start + 1 + i and step.is_true_to(db) }
  claim if is_sound {
    db.cents_after(start) + result.sum(step => step.difference.units) == db.cents_after(end)
  }

  var steps = List<Change>()
  for previous in start..db.entries.size() {
    invariant every i, step in steps { step.number == start + 1 + i and step.is_true_to(db) }
    invariant steps.size == previous - start
    invariant if is_sound {
      db.cents_after(start) + steps.sum(step => step.difference.units) == db.cents_after(previous)
    }

    steps.push(Change(db, previous + 1))
  }

  steps
}

// The lines come in the order that a packet prints them in.
fn markups(db: State, packet: Packet) -> List<Markup> {
  as_printed = Map.of(packet.lines, line => (line.id, copy line))
  var found = List<Markup>()
  for (id, line) in db.lines.all().to_list().sorted_by(((_, line)) => line.department) {
    printed = as_printed.get(id)
    if printed?.amount == line.amount and printed?.name == line.name { continue }
    found.push(Markup {
      line: id,
      department: db.department_name(line.department),
      name: line.name,
      printed_name: printed?.name,
      printed: printed.map(it => Usd(it.amount)),
      today: line.amount,
      difference: Usd(line.amount) - (printed?.amount else 0),
    })
  }

  found
}
