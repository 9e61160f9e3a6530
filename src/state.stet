// What the server saves. Rows are held in memory, and each change is synced to a log on disk before
// the reply is sent. ledger.stet writes entries and packets, and rules.stet has what every change
// has to obey.
part authors
part balance
part history
part ledger
part rules

import time
import server/members
import server/saved_state
import server/store
import ../share/bidi
import ../share/colors { Color }
import ../share/money { Amount, Usd }
import ../share/tax_rate { TaxableValue }
import ../share/totals { Side, Totals }
import ./roles { Role }
import ./spelling

// A form shows the message that follows each `where`.
pub type Name = Text
  where not it.is_blank() and it.char_count() <= 80, "Enter a name of up to 80 characters."

pub type Reason = Text
  where not it.is_blank() and it.char_count() <= 400, "Give a reason, in up to 400 characters."

pub type Note = Text where it.char_count() <= 400, "Keep the note to 400 characters."
pub type Year = Int where 2_000 <= it <= 2_200, "Enter a year, such as 2028."

pub data Town {
  name: Name,
  budget_year: Year,
  is_sample: Bool = false,
  taxable_value: TaxableValue? = none,
}

// Each of these counts from 1, and nothing that has one is ever removed.
pub type DepartmentId = Int
pub type LineId = Int
pub type EntryNumber = Int
pub type PacketNumber = Int

pub data Department { name: Name }

// One line of the draft, as it stands today. All that was saved before there were sides is
// spending, here and below.
pub data Line {
  department: DepartmentId,
  side: Side = :spending,
  name: Name,
  amount: Amount,
  last_entry: EntryNumber,
}

pub type EntryKind = added | revised | corrected(entry: EntryNumber) | renamed(old_name: Name)

// It keeps the name as it was then, so that renaming someone doesn't rewrite the register.
pub data Signature { user_id: Text, name: Text, at: Moment }

// One change to one line. It has each side's total once it had been made.
pub data Entry {
  line: LineId,
  line_name: Name,
  side: Side = :spending,
  kind: EntryKind,
  was: Amount,
  now: Amount,
  spending_after: Usd,
  revenue_after: Usd = 0,
  reason: Reason,
  signature: Signature,
}

pub Entry is store.Row { spending_after as "total_after" }

pub data EntryIndexes { line: store.Index<LineId>, corrects: store.Index<EntryNumber> }

pub EntryIndexes is store.Indexes<EntryNumber, Entry> {
  fn add_keys(edit self, _number: EntryNumber, entry: Entry) {
    @line.add(entry.line)
    if entry.kind is :corrected(mistake) { @corrects.add(mistake) }
  }
}

pub data PacketLine {
  id: LineId,
  department: DepartmentId,
  department_name: Text,
  side: Side = :spending,
  name: Text,
  amount: Amount,
}

// A packet has its own copy of all that's printed in it. It takes in the entries up to
// `last_entry`.
pub data Packet {
  name: Text,
  color: Color,
  town: Town,
  meeting: time.Date,
  note: Note,
  lines: List<PacketLine>,
  spending: Usd,
  revenue: Usd = 0,
  last_entry: EntryNumber,
  signature: Signature,
}

pub Packet is store.Row { spending as "total" }

pub type State {
  // By user id. Show these to others, and not email addresses.
  pub names: store.Table<Text, Name> = store.Table(),
  pub town: Town? = none,  // It's none until the clerk has set the register up.

  // How many entries the sample came with, if this town is the sample. It had 42 before it had
  // revenue, and those releases didn't save the number. authors.stet has how many packets it had.
  pub sample_entries: Int = 42,

  pub departments: store.Table<DepartmentId, Department> = store.Table(),

  // The departments that each head is in charge of, by user id.
  pub heads: store.Table<Text, List<DepartmentId>> = store.Table(),

  // Only ledger.stet writes these.
  pub readonly lines: store.Table<LineId, Line> = store.Table(),
  pub readonly entries: store.Table<EntryNumber, Entry, store.InMemory, EntryIndexes> =
    store.Table(),
  pub readonly packets: store.Table<PacketNumber, Packet> = store.Table(),
}

pub State is store.Tables

pub const database = saved_state.Database<State>.new()

// Users sign in with an email address that they've shown is theirs. Their session is in a cookie.
pub const store_options: saved_state.Options = saved_state.Options {
  members: members.Options {
    token_transport: :cookie,
    names: :confirmed_emails,
    top_role: Role.clerk.rank(),  // so that a clerk who leaves can be removed by the next one
  },
}
