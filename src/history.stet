// What it means for the entries, the lines and the packets to tell one story. rules.stet proves
// that every change keeps it so.
part of state

pub spec fn State.is_one_history(self) -> Bool {
  are_numbered_in_order = every number: EntryNumber {
    (@entries.row(number) is not none) == (1 <= number <= @entries.size())
  }

  // A line is just as its `last_entry` left it, and has had no entry since.
  lines_are_as_left = every id: LineId {
    if @lines.row(id) is some(line) {
      @entries.row(line.last_entry) is some(entry)
        and (entry.line, entry.line_name, entry.now) == (id, line.name, line.amount)
    }
  }

  // No entry is later than its line's `last_entry`, and each is on its line's side.
  no_entry_is_later = every number: EntryNumber {
    if @entries.row(number) is some(entry) {
      @lines.row(entry.line) is some(line) and number <= line.last_entry and entry.side == line.side
    }
  }

  // A correction points to an earlier entry of the same line.
  corrections_point_back = every number: EntryNumber {
    if @entries.row(number) is some(entry) and entry.kind is :corrected(mistake) {
      mistake < number and @entries.row(mistake)?.line == entry.line
    }
  }

  packets_fit = every number: PacketNumber {
    if @packets.row(number) is some(packet) { packet.fits_into(self) }
  }

  are_numbered_in_order
    and lines_are_as_left
    and no_entry_is_later
    and corrections_point_back
    and packets_fit
}

// The packet has only lines of the draft, each once, and differs from the draft only where there
// has been an entry since.
pub spec fn Packet.fits_into(self, db: State) -> Bool {
  has_no_repeats = @lines.all_distinct(printed => printed.id)
  has_only_real_lines = every printed in @lines {
    db.lines.row(printed.id) is some(line)
      and printed.side == line.side
      and if line.last_entry <= @last_entry {
        printed.name == line.name and printed.amount == line.amount
      }
  }

  leaves_none_out = every id: LineId {
    if db.lines.row(id) is some(line) and line.last_entry <= @last_entry {
      @lines.any(printed => printed.id == id)
    }
  }

  @last_entry <= db.entries.size() and has_no_repeats and has_only_real_lines and leaves_none_out
}

pub proof fn a_new_register_is_one_history() { claim State {}.is_one_history() }
