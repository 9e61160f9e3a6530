// What it means for the register to balance. rules.stet proves that every change keeps it so, and
// staircase.stet that the steps from any packet then add up.
part of state

pub spec fn State.cents_in_lines(self, side: Side) -> Int {
  @lines.entries().sum(row => if row.1.side == side { row.1.amount.units } else { 0 })
}

pub spec fn cents_printed(lines: [PacketLine], side: Side) -> Int {
  lines.sum(line => if line.side == side { line.amount.units } else { 0 })
}

// Each side's total is the sum of that side's lines today, and the taxable value is today's.
pub spec fn State.has_totals(self, today: Totals) -> Bool {
  today.spending.units == @cents_in_lines(:spending)
    and today.revenue.units == @cents_in_lines(:revenue)
    and today.has_revenue == @lines.entries().any(row => row.1.side is :revenue)
    and today.taxable_value == @town?.taxable_value
}

// They're the totals and the taxable value that were saved in it, and it has revenue just if it
// lists a revenue line.
pub spec fn Packet.has_totals(self, shown: Totals) -> Bool {
  (shown.spending, shown.revenue) == (@spending, @revenue)
    and shown.taxable_value == @town.taxable_value
    and shown.has_revenue == any line in @lines { line.side is :revenue }
}

// The running total that's written on this entry for a side. Before the first, it's $0.
pub spec fn State.cents_after(self, side: Side, number: EntryNumber) -> Int {
  if number >= 1 and @entries.row(number) is some(entry) {
    if side is :spending { entry.spending_after.units } else { entry.revenue_after.units }
  } else {
    0
  }
}

pub spec fn State.is_balanced(self) -> Bool {
  @is_balanced_on(:spending) and @is_balanced_on(:revenue)
}

pub spec fn State.is_balanced_on(self, side: Side) -> Bool {
  // Each entry moves its own side's running total by just as much as it moves its line, and leaves
  // the other side's alone.
  entries_follow_on = every number in 1..=@entries.size() {
    @entries.row(number) is some(entry)
      and @cents_after(side, number) - @cents_after(side, number - 1)
        == if entry.side == side { entry.now.units - entry.was.units } else { 0 }
  }

  // A packet's total is the running total at its last entry, and the sum of the lines printed in
  // it.
  packets_agree = every number: PacketNumber {
    if @packets.row(number) is some(packet) {
      total = if side is :spending { packet.spending } else { packet.revenue }
      0 <= packet.last_entry <= @entries.size()
        and total.units == @cents_after(side, packet.last_entry)
        and total.units == cents_printed(packet.lines, side)
    }
  }

  entries_follow_on
    and packets_agree
    and @cents_after(side, @entries.size()) == @cents_in_lines(side)
}

pub proof fn a_new_register_balances() { claim State {}.is_balanced() }
