// What it means for the register to balance. rules.stet proves that every change keeps it so, and
// staircase.stet that the steps from any packet then add up.
part of state

pub spec fn State.cents_in_lines(self) -> Int { @lines.entries().sum(row => row.1.amount.units) }

// The running total that's written on this entry. Before the first, it's $0.
pub spec fn State.cents_after(self, number: EntryNumber) -> Int {
  if number >= 1 and @entries.row(number) is some(entry) { entry.total_after.units } else { 0 }
}

pub spec fn State.is_balanced(self) -> Bool {
  // Each entry moves the running total by just as much as it moves its line.
  entries_follow_on = every number in 1..=@entries.size() {
    @entries.row(number) is some(entry)
      and entry.total_after.units == @cents_after(number - 1) + entry.now.units - entry.was.units
  }

  // A packet's total is the running total at its last entry, and the sum of the lines printed in
  // it.
  packets_agree = every number: PacketNumber {
    if @packets.row(number) is some(packet) {
      0 <= packet.last_entry <= @entries.size()
        and packet.total.units == @cents_after(packet.last_entry)
        and packet.total.units == packet.lines.sum(line => line.amount.units)
    }
  }

  entries_follow_on and packets_agree and @cents_after(@entries.size()) == @cents_in_lines()
}

pub proof fn a_new_register_balances() { claim State {}.is_balanced() }
