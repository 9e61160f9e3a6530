// The only two ways in which the register grows: a new entry, and a new packet.
part of state

// What an entry makes of a line, which is added if there's no such line yet. Otherwise `department`
// and `side` have to be its own, since rules.stet lets no line move.
pub data Revision {
  line: LineId,
  department: DepartmentId,
  side: Side,
  name: Name,
  amount: Amount,
  kind: EntryKind,
  reason: Reason,
}

pub fn Entry.change(self) -> Usd { Usd(@now) - Usd(@was) }

// The total that a side had reached at this entry. Before the first, it's $0.
pub fn State.total_after(self, side: Side, number: EntryNumber) -> Usd {
  if number >= 1 and @entries.get(number) is some(entry) { entry.total_after(side) } else { 0 }
}

pub fn Entry.total_after(self, side: Side) -> Usd {
  if side is :spending { @spending_after } else { @revenue_after }
}

pub fn State.next_line(self) -> LineId {
  id = @lines.size() + 1
  if @lines.has(id) { panic("lines are numbered in order") }
  id
}

pub fn State.record(edit self, revision: Revision, signature: Signature) {
  Revision { line, department, side, name, amount, kind, reason } = revision
  number = @entries.size() + 1
  was: Amount = @lines.get(line)?.amount else 0
  var spending_after = @total_after(:spending, number - 1)
  var revenue_after = @total_after(:revenue, number - 1)
  match side {
    :spending => spending_after += Usd(amount) - was
    :revenue => revenue_after += Usd(amount) - was
  }

  @entries.insert(number, Entry {
    line,
    line_name: name,
    side,
    kind,
    was,
    now: amount,
    spending_after,
    revenue_after,
    reason,
    signature,
  })

  @lines.put(line, Line { department, side, name, amount, last_entry: number })
}

// The register has one more entry than `before`, which takes line `id` from its old amount to its
// new name and amount. Every other line and entry is as it was, and so is everything else.
pub spec fn State.has_one_more_entry(self, before: State, id: LineId) -> Bool {
  number = before.entries.size() + 1
  line = @lines.row(id) else return false
  entry = @entries.row(number) else return false
  was: Amount = before.lines.row(id)?.amount else 0

  (entry.line, entry.line_name, entry.was, entry.now) == (id, line.name, was, line.amount)
    and entry.side == line.side
    and @entries.size() == number
    and @entries.differs_only_at(before.entries, number)
    and @lines.differs_only_at(before.lines, id)
    and identical(self, State { ..before, lines: @lines, entries: @entries })
}

pub fn State.issue_packet(
  edit self,
  town: Town,
  meeting: time.Date,
  note: Note,
  signature: Signature,
) -> PacketNumber {
  claim @packets.row(result) is some(packet) and packet.is_copy_of(old self)

  (color, name) = colors.after(@packets.size())
  (number, last_entry) = (@packets.size() + 1, @entries.size())
  (lines, today) = (@packet_lines(), @totals())
  @packets.insert(number, Packet {
    name,
    color,
    town,
    meeting,
    note,
    lines,
    spending: today.spending,
    revenue: today.revenue,
    last_entry,
    signature,
  })

  number
}

// The register has one more packet than `before`, and everything else is as it was.
pub spec fn State.has_one_more_packet(self, before: State) -> Bool {
  number = before.packets.size() + 1
  @packets.size() == number
    and @packets.differs_only_at(before.packets, number)
    and identical(self, State { ..before, packets: @packets })
}

fn State.packet_lines(self) -> List<PacketLine> {
  claim cents_printed(result, :spending) == @cents_in_lines(:spending)
  claim cents_printed(result, :revenue) == @cents_in_lines(:revenue)

  @lines.all().to_list().map(((id, line)) => PacketLine {
    id,
    department: line.department,
    department_name: @department_name(line.department),
    side: line.side,
    name: line.name,
    amount: line.amount,
  })
}

pub fn State.department_name(self, id: DepartmentId) -> Text {
  @departments.get(id)?.name else panic("a department is never removed")
}

// Who is making this change, and when.
pub fn State.signature(self, tx: saved_state.Tx) -> Signature {
  name = @names.get(tx.user_id) else panic("every account has a name")
  Signature { user_id: tx.user_id, name, at: tx.now }
}

// Today's totals, from the lines themselves and not from the entries.
pub fn State.totals(self) -> Totals {
  claim @has_totals(result)

  draft = @lines.all().to_list()
  Totals {
    spending: Usd.units(draft.sum(row => if row.1.side is :spending {
      row.1.amount.units
    } else {
      0
    })),
    revenue: Usd.units(draft.sum(row => if row.1.side is :revenue {
      row.1.amount.units
    } else {
      0
    })),
    has_revenue: draft.any(row => row.1.side is :revenue),
    taxable_value: @town?.taxable_value,
  }
}

pub fn Packet.totals(self) -> Totals {
  Totals {
    spending: @spending,
    revenue: @revenue,
    has_revenue: @lines.any(line => line.side is :revenue),
    taxable_value: @town.taxable_value,
  }
}
