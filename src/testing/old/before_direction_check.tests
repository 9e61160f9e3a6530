// The release that had a tax rate, but let a name have direction controls. Its rows are today's.
import server/members
import server/saved_state { Tx }
import server/store
import ../../../share/money { Amount }
import ../../roles { Role }
import ../../state {
  Department, DepartmentId, EntryKind, EntryNumber, LineId, Name, PacketNumber, Revision, Signature,
}
import ../acts { march }
import ../larkspur { aid, books, fees, library, roads, salt }
import ./saving

// ## Its tables, whose shapes must stay as they were saved

pub type BeforeDirectionCheck {
  names: store.Table<Text, Name> = store.Table(),
  town: state.Town? = none,
  departments: store.Table<DepartmentId, Department> = store.Table(),
  heads: store.Table<Text, List<DepartmentId>> = store.Table(),
  lines: store.Table<LineId, state.Line> = store.Table(),
  entries: store.Table<EntryNumber, state.Entry> = store.Table(),
  packets: store.Table<PacketNumber, state.Packet> = store.Table(),
}

pub BeforeDirectionCheck is store.Tables

pub BeforeDirectionCheck is saved_state.Stored {
  keeps_members = true
  keeps_jobs = true

  fn rules(_before: BeforeDirectionCheck, _after: BeforeDirectionCheck, edit _tx: Tx) {}
}

// ## What it saved

pub const turned_hal = "\u{202e}laH\u{202c}"  // the clerk's name
pub const second_roads = 3

// It has Hebrew, closes an isolate that it didn't open, and leaves an override and an isolate open.
pub const unruly_ending = " מלח\u{2069}\u{202e} שלג\u{2067} Jr"

// Since Tangerine, Salt has been "Grit", gone up to $91,000 and become "Grit mix", and State road
// aid has become "Aid". Every name, reason and note but the clerk's name ends in `ending`.
pub fn BeforeDirectionCheck.save_turned_names(edit self, edit tx: Tx, ending: Str) {
  hal = saving.add_account<BeforeDirectionCheck>(edit tx, "hal", :head)
  by_hal = Signature { user_id: hal, name: "Hal{ending}", at: tx.now }
  town = state.Town { name: "Larkspur{ending}", budget_year: 2028 }
  @town = town
  @names.put(hal, "Hal{ending}")
  @heads.put(hal, [roads])

  var history = state.state_with(town)
  for i, name in ["Roads", "Library", "Roads\u{2800}"] {
    history.departments.put(i + 1, Department { name: "{name}{ending}" })
  }

  entries: List<(LineId, Text, Amount, Text)> = [
    (salt, "Salt", 10_000, "As last year"),
    (fees, "Late fees", 250.50, "As last year"),
    (books, "Books", 5_000, "As last year"),
    (aid, "State road aid", 4_000, "As last year"),
    (salt, "Grit\u{202e}", 10_000, "Clearer"),
    (salt, "Grit\u{202e}", 91_000, "A new quote\u{202e}"),
    (salt, "Grit mix", 91_000, "Clearer"),
    (aid, "Aid\u{202e}", 4_000, "Shorter"),
  ]

  for i, (line, name, amount, reason) in entries {
    if i == 4 {
      _ = history.issue_packet(town, march(2), "A first look{ending}", by_hal)
    }

    kind: EntryKind = match history.lines.get(line) {
      some(was) if was.amount == amount => :renamed(was.name)
      some(_) => :revised
      none => :added
    }

    history.record(
      Revision {
        line,
        department: if line == salt or line == aid { roads } else { library },
        side: if line == fees or line == aid { :revenue } else { :spending },
        name: "{name}{ending}",
        amount,
        kind,
        reason: "{reason}{ending}",
      },
      by_hal,
    )
  }

  for row in history.departments.all() { @departments.put(row.key(), row.value()) }
  for row in history.lines.all() { @lines.put(row.key(), row.value()) }
  for row in history.entries.all() { @entries.put(row.key(), row.value()) }
  for row in history.packets.all() { @packets.put(row.key(), row.value()) }
}

// The clerk is added as the server adds her, so that she can sign in.
pub fn add_turned_clerk() {
  database = saved_state.Database<BeforeDirectionCheck>.new()
  with saved_state.Store = database.open(state.store_options) {
    members.add_admin_from_env_with(
      "ADMIN_EMAIL",
      "ADMIN_PASSWORD",
      database,
      Role.clerk.rank(),
      (draft, clerk) => draft.state.names.put(clerk.id, turned_hal),
    )
  }
}
