// The release that had revenue, but no taxable value and so no tax rate.
import time
import server/saved_state { Tx }
import server/store
import ../../../share/colors { Color }
import ../../../share/money { Usd }
import ../../sample { unvalued_history }
import ../../state { Department, DepartmentId, EntryNumber, LineId, PacketNumber, Signature }
import ./before_revenue { Town }

// ## Its rows and tables, whose shapes must stay as they were saved

// Its Town was still the first release's, and its lines and entries were as they are today.
data Packet {
  name: Text,
  color: Color,
  town: Town,
  meeting: time.Date,
  note: Text,
  lines: List<state.PacketLine>,
  total: Usd,
  revenue: Usd,
  last_entry: EntryNumber,
  signature: Signature,
}

pub type BeforeRate {
  town: Town? = none,
  sample_entries: Int = 42,
  departments: store.Table<DepartmentId, Department> = store.Table(),
  lines: store.Table<LineId, state.Line> = store.Table(),
  entries: store.Table<EntryNumber, state.Entry> = store.Table(),
  packets: store.Table<PacketNumber, Packet> = store.Table(),
}

pub BeforeRate is store.Tables

pub BeforeRate is saved_state.Stored {
  keeps_members = true
  keeps_jobs = true

  fn rules(_before: BeforeRate, _after: BeforeRate, edit _tx: Tx) {}
}

// ## What it saved

// This is Wrenfield with its revenue, and no people.
pub fn BeforeRate.save_sample(edit self, now: Moment) {
  town = Town { name: "Wrenfield", budget_year: 2028, is_sample: true }
  history = unvalued_history("clerk", now - 840h)
  (@town, @sample_entries) = (town, history.entries.size())
  for row in history.departments.all() { @departments.put(row.key(), row.value()) }
  for row in history.lines.all() { @lines.put(row.key(), row.value()) }
  for row in history.entries.all() { @entries.put(row.key(), row.value()) }
  for (number, packet) in history.packets.all().to_list() {
    state.Packet { name, color, meeting, note, spending, last_entry, signature, .. } = packet
    @packets.put(number, Packet {
      name,
      color,
      town,
      meeting,
      note,
      lines: packet.lines,
      total: spending,
      revenue: packet.revenue,
      last_entry,
      signature,
    })
  }
}
