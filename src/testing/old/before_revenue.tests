// The first releases, whose lines had no side, and whose names and reasons could have nothing to
// read. Two people could share a name, too.
import time
import server/saved_state { Tx }
import server/store
import ../../../share/colors { Color }
import ../../../share/money { Amount, Usd }
import ../../roles { Role }
import ../../state {
  Department, DepartmentId, EntryKind, EntryNumber, LineId, Name, PacketNumber, Signature, Year,
}
import ../../wrenfield { Item, Office }
import ../acts { march }
import ../larkspur { library, roads }
import ./saving

// ## Its rows and tables, whose shapes must stay as they were saved

pub data Town { name: Name, budget_year: Year, is_sample: Bool = false }
data Line { department: DepartmentId, name: Name, amount: Amount, last_entry: EntryNumber }

data Entry {
  line: LineId,
  line_name: Name,
  kind: EntryKind,
  was: Amount,
  now: Amount,
  total_after: Usd,
  reason: Text,
  signature: Signature,
}

data PacketLine {
  id: LineId,
  department: DepartmentId,
  department_name: Text,
  name: Text,
  amount: Amount,
}

data Packet {
  name: Text,
  color: Color,
  town: Town,
  meeting: time.Date,
  note: Text,
  lines: List<PacketLine>,
  total: Usd,
  last_entry: EntryNumber,
  signature: Signature,
}

pub type BeforeRevenue {
  names: store.Table<Text, Name> = store.Table(),
  town: Town? = none,
  departments: store.Table<DepartmentId, Department> = store.Table(),
  heads: store.Table<Text, List<DepartmentId>> = store.Table(),
  lines: store.Table<LineId, Line> = store.Table(),
  entries: store.Table<EntryNumber, Entry> = store.Table(),
  packets: store.Table<PacketNumber, Packet> = store.Table(),
}

pub BeforeRevenue is store.Tables

pub BeforeRevenue is saved_state.Stored {
  keeps_members = true
  keeps_jobs = true

  fn rules(_before: BeforeRevenue, _after: BeforeRevenue, edit _tx: Tx) {}
}

// ## What it saved

pub const unseen = "\u{200e}"
pub const nameless = 2  // the line

// Hal heads Roads, and Ida, who heads the Library, is called "Hal" too. Cora, the town, the
// Library, one line and its reason have nothing to read.
pub fn BeforeRevenue.save_odd_names(edit self, edit tx: Tx) {
  @town = Town { name: unseen, budget_year: 2028 }
  @departments.put(roads, Department { name: "Roads" })
  @departments.put(library, Department { name: unseen })
  hal = @add_person(edit tx, "hal", "Hal", :head)
  ida = @add_person(edit tx, "ida", "Hal", :head)
  _ = @add_person(edit tx, "cora", unseen, :council)
  @heads.put(hal, [roads])
  @heads.put(ida, [library])

  by_hal = Signature { user_id: hal, name: "Hal", at: tx.now }
  @add_line(roads, "Salt", 10_000, by_hal)
  @add_line(roads, unseen, 500.25, by_hal)
  @add_line(library, "Books", 4_000, Signature { ..by_hal, user_id: ida })
}

// Hal's Salt is $10,000 and the Library's Books are $5,000, as Tangerine says.
pub fn BeforeRevenue.save_one_packet(edit self, edit tx: Tx) {
  @town = Town { name: "Larkspur", budget_year: 2028 }
  @departments.put(roads, Department { name: "Roads" })
  @departments.put(library, Department { name: "Library" })
  by_hal = Signature { user_id: @add_person(edit tx, "hal", "Hal", :head), name: "Hal", at: tx.now }
  @heads.put(by_hal.user_id, [roads])
  @add_line(roads, "Salt", 10_000, by_hal)
  @add_line(library, "Books", 5_000, by_hal)
  @issue(by_hal)
}

// This is Wrenfield as it was, with only its spending. "Finance clerk" has since revised Paving,
// and renamed herself Grace.
pub fn BeforeRevenue.save_sample(edit self, edit tx: Tx) {
  @town = Town { name: "Wrenfield", budget_year: 2028, is_sample: true }
  for office in Office.all {
    @departments.put(Int(office) + 1, Department { name: office.title })
  }

  made_up = Signature {
    user_id: @add_person(edit tx, "grace", "Grace", :council),
    name: "Sam",
    at: tx.now,
  }

  for item in Item.all.filter(it => it.side is :spending) {
    @add_line(Int(item.office) + 1, item.title, item.amount, made_up)
  }

  for (_, event) in wrenfield.events {
    match event {
      :revise(item, amount, _) | :correct(item, amount, _) if item.side is :spending =>
        @set(Int(item) + 1, amount, :revised, made_up)
      :add(office, name, amount, _, :spending) => @add_line(Int(office) + 1, name, amount, made_up)
      :issue(_) => @issue(made_up)
      else => {}
    }
  }

  @set(Int(Item.paving) + 1, 350_000, :revised, Signature { ..made_up, name: "Finance clerk" })
}

// ## How it wrote them

fn BeforeRevenue.add_person(edit self, edit tx: Tx, who: Str, name: Name, role: Role) -> Text {
  id = saving.add_account<BeforeRevenue>(edit tx, who, role)
  @names.put(id, name)
  id
}

// Its name is its reason too.
fn BeforeRevenue.add_line(
  edit self,
  department: DepartmentId,
  name: Name,
  amount: Amount,
  signature: Signature,
) {
  id = @lines.size() + 1
  @lines.put(id, Line { department, name, amount: 0, last_entry: 0 })
  @set(id, amount, :added, signature)
}

fn BeforeRevenue.set(edit self, id: LineId, amount: Amount, kind: EntryKind, signature: Signature) {
  (line, number) = (@lines.get(id) else never, @entries.size() + 1)
  total_after = (@entries.get(number - 1)?.total_after else 0) + amount - line.amount
  @lines.put(id, Line { ..line, amount, last_entry: number })
  @entries.put(number, Entry {
    line: id,
    line_name: line.name,
    kind,
    was: line.amount,
    now: amount,
    total_after,
    reason: line.name,
    signature,
  })
}

fn BeforeRevenue.issue(edit self, signature: Signature) {
  (color, name) = colors.after(@packets.size())
  printed = @lines.all().to_list().map(((id, line)) => PacketLine {
    id,
    department: line.department,
    department_name: (@departments.get(line.department) else never).name,
    name: line.name,
    amount: line.amount,
  })

  @packets.put(@packets.size() + 1, Packet {
    name,
    color,
    town: copy (@town else never),
    meeting: march(2),
    note: "",
    total: printed.sum(line => Usd(line.amount)),
    lines: printed,
    last_entry: @entries.size(),
    signature,
  })
}
