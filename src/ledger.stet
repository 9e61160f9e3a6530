// The only two ways in which the register grows: a new entry, and a new packet.
part of state

// What an entry makes of a line. If there's no such line yet, it's added to `department`.
pub data Revision {
  line: LineId,
  department: DepartmentId,
  name: Name,
  amount: Amount,
  kind: EntryKind,
  reason: Reason,
}

pub fn Entry.change(self) -> Usd { Usd(@now) - Usd(@was) }

// The total that the register had reached at this entry. Before the first, it's $0.
pub fn State.total_after(self, number: EntryNumber) -> Usd {
  if number < 1 { 0 } else { @entries.get(number)?.total_after else 0 }
}

pub fn State.record(edit self, revision: Revision, signature: Signature) {
  Revision { line, department, name, amount, kind, reason } = revision
  number = @entries.size() + 1
  was: Amount = @lines.get(line)?.amount else 0
  total_after = @total_after(number - 1) + amount - was
  @entries.insert(number, Entry {
    line,
    line_name: name,
    kind,
    was,
    now: amount,
    total_after,
    reason,
    signature,
  })

  @lines.put(line, Line { department, name, amount, last_entry: number })
}

// The register has one more entry than `before`, which takes line `id` from its old amount to its
// new name and amount. Every other line and entry is as it was, and so is everything else.
pub spec fn State.has_one_more_entry(self, before: State, id: LineId) -> Bool {
  number = before.entries.size() + 1
  line = @lines.row(id) else return false
  entry = @entries.row(number) else return false
  was: Amount = before.lines.row(id)?.amount else 0

  (entry.line, entry.line_name, entry.was, entry.now) == (id, line.name, was, line.amount)
    and @entries.size() == number
    and @entries.differs_only_at(before.entries, number)
    and @lines.differs_only_at(before.lines, id)
    and identical(self, State { ..before, lines: @lines, entries: @entries })
}

pub fn State.issue_packet(
  edit self,
  town: Town,
  meeting: time.Date,
  note: Note,
  signature: Signature,
) -> PacketNumber {
  claim @packets.row(result) is some(packet) and packet.is_copy_of(old self)

  (color, name) = colors.after(@packets.size())
  (number, last_entry) = (@packets.size() + 1, @entries.size())
  (lines, total) = (@packet_lines(), @total())
  @packets.insert(number, Packet {
    name,
    color,
    town,
    meeting,
    note,
    lines,
    total,
    last_entry,
    signature,
  })

  number
}

// The register has one more packet than `before`, and everything else is as it was.
pub spec fn State.has_one_more_packet(self, before: State) -> Bool {
  number = before.packets.size() + 1
  @packets.size() == number
    and @packets.differs_only_at(before.packets, number)
    and identical(self, State { ..before, packets: @packets })
}

fn State.packet_lines(self) -> List<PacketLine> {
  claim result.sum(line => line.amount.units) == @cents_in_lines()

  @lines.all().to_list().map(((id, line)) => PacketLine {
    id,
    department: line.department,
    department_name: @department_name(line.department),
    name: line.name,
    amount: line.amount,
  })
}

pub fn State.department_name(self, id: DepartmentId) -> Text {
  @departments.get(id)?.name else panic("a department is never removed")
}

// Who is making this change, and when.
pub fn State.signature(self, tx: saved_state.Tx) -> Signature {
  name = @names.get(tx.user_id) else panic("every account has a name")
  Signature { user_id: tx.user_id, name, at: tx.now }
}

// Today's total, from the lines themselves and not from the entries.
pub fn State.total(self) -> Usd {
  claim result.units == @cents_in_lines()

  Usd.units(@lines.all().to_list().sum(row => row.1.amount.units))
}
