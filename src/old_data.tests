// Earlier releases saved rows with no side, and names and reasons that this one refuses. They all
// still have to work.
import calls { Edit }
import test_tabs { css }
import time
import server/members
import server/rules
import server/saved_state
import server/scenarios { TestClient, anonymous, checkpoint, run_command, start_build }
import server/store
import ../share/colors { Color }
import ../share/money { Amount, Usd }
import ./account { mailed_code, signed_in }
import ./budget
import ./larkspur { library, profile_of, rename_department, revise, roads, salt, set_name }
import ./main { usual_settings }
import ./packets { issue_for }
import ./people { id_of, Profile }
import ./register
import ./reset
import ./roles { Role }
import ./state {
  Department, DepartmentId, EntryKind, EntryNumber, LineId, Name, PacketNumber, Signature, Town,
}
import ./town { Details }

with scenarios

// These are the rows as they were saved before there was revenue.
data Line { department: DepartmentId, name: Name, amount: Amount, last_entry: EntryNumber }

data Entry {
  line: LineId,
  line_name: Name,
  kind: EntryKind,
  was: Amount,
  now: Amount,
  total_after: Usd,
  reason: Text,
  signature: Signature,
}

data PacketLine {
  id: LineId,
  department: DepartmentId,
  department_name: Text,
  name: Text,
  amount: Amount,
}

data Packet {
  name: Text,
  color: Color,
  town: Town,
  meeting: time.Date,
  note: Text,
  lines: List<PacketLine>,
  total: Usd,
  last_entry: EntryNumber,
  signature: Signature,
}

// The tables that State had then, with none of its rules.
type Unruled {
  names: store.Table<Text, Name> = store.Table(),
  town: Town? = none,
  departments: store.Table<DepartmentId, Department> = store.Table(),
  heads: store.Table<Text, List<DepartmentId>> = store.Table(),
  lines: store.Table<LineId, Line> = store.Table(),
  entries: store.Table<EntryNumber, Entry> = store.Table(),
  packets: store.Table<PacketNumber, Packet> = store.Table(),
}

Unruled is store.Tables

Unruled is saved_state.Stored {
  keeps_members = true
  keeps_jobs = true

  fn rules(_before: Unruled, _after: Unruled, edit _tx: saved_state.Tx) {}
}

const old_database = saved_state.Database<Unruled>.new()
const unseen = "\u{200e}"
const nameless = 2  // the line

// Saves what the earlier release could have. Hal heads Roads, and Ida, who heads the Library, is
// called "Hal" too. Cora, the town, the Library, one line and its reason have nothing to read.
fn save_old_data() {
  with saved_state.Store = old_database.open(state.store_options) {
    old_database.change(rules.no_caller(), (db, tx) => {
      db.town = Town { name: unseen, budget_year: 2028 }
      db.departments.put(roads, Department { name: "Roads" })
      db.departments.put(library, Department { name: unseen })
      hal = db.add_person(edit tx, "hal", "Hal")
      ida = db.add_person(edit tx, "ida", "Hal")
      _ = db.add_person(edit tx, "cora", unseen)
      db.heads.put(hal, [roads])
      db.heads.put(ida, [library])

      by_hal = Signature { user_id: hal, name: "Hal", at: tx.now }
      db.add_line(roads, "Salt", 10_000, by_hal)
      db.add_line(roads, unseen, 500.25, by_hal)
      db.add_line(library, "Books", 4_000, Signature { ..by_hal, user_id: ida })
    })
  }
}

fn Unruled.add_person(edit self, edit tx: saved_state.Tx, who: Str, name: Name) -> Text {
  member = members.add_account(edit tx, "{who}@example.com", members.no_password(), old_database)
  if name == "Hal" {
    members.set_role(edit tx, member.id, Role.head.rank(), members.allowed_by_app(), old_database)
  }

  @names.put(member.id, name)
  copy member.id
}

// Its name is its reason too.
fn Unruled.add_line(
  edit self,
  department: DepartmentId,
  name: Name,
  amount: Amount,
  signature: Signature,
) {
  number = @lines.size() + 1
  total_after = (@entries.get(number - 1)?.total_after else 0) + amount
  @lines.put(number, Line { department, name, amount, last_entry: number })
  @entries.put(number, Entry {
    line: number,
    line_name: name,
    kind: :added,
    was: 0,
    now: amount,
    total_after,
    reason: name,
    signature,
  })
}

fn server_or_old_release() -> u8 {
  if Env.args().is_empty() { return main.main() }
  save_old_data() catch _ { return 1 }
  0
}

// The scene is given the clerk.
fn play_on_old_data(scene: fn(TestClient)) {
  scenarios.run(server_or_old_release, autostart: false, settings: usual_settings(), () => {
    expect run_command("old").exit_code == 0
    start_build(1, [])
    scene(signed_in("clerk"))
  })
}

fn let_in(clerk: TestClient, who: Str) -> TestClient {
  since = checkpoint()
  clerk.send(Server.people.invite_again(id_of(clerk, who)))
  anonymous().send(Server.reset.set_password(mailed_code(who, since), "a-password"))
  signed_in(who)
}

test "a line with no name to read opens with its total, and can be revised and renamed"
    with test_tabs {
  play_on_old_data(clerk => {
    today = clerk.send(Server.budget.today())
    expect today.totals.spending == 14_500.25
    expect today.departments.flat_map(it => it.subtotals).map(it => it.amount) == [10_500.25, 4_000]

    tab = clerk.open_tab("/lines/{nameless}")
    expect tab.texts(css(".history .difference")) == ["+$500.25"]
    tab.click("Revise")
    tab.type("New figure, in dollars", "600")
    tab.type("Why?", "A new quote")
    tab.click("Save")
    tab.click("Rename")
    tab.type("New name", "Sand")
    tab.type("Why?", "It had none")
    tab.click("Save")
    expect tab.texts(css("h1")) == ["Sand"]
    expect clerk.send(Server.register.for_line(nameless)).newest_first
        .map(it => (it.now, it.reason[..]))
      == [(600, "It had none"), (600, "A new quote"), (500.25, unseen)]
  })
}

test "two people who already share a name can both be edited, and both still make entries" {
  play_on_old_data(clerk => {
    for i, who in ["hal", "ida"] {
      was = profile_of(clerk, who)
      expect was.name == "Hal"
      _ = clerk.send(
        Server.people.change(
          id_of(clerk, who),
          Edit.of(was, Profile { ..was, departments: [roads, library] }),
        )
      )
      revise(let_in(clerk, who), salt, if i == 0 { 9_000 } else { 8_000 })
    }

    // Both have signed with it, so whoever gives it up can't have it back.
    set_name(clerk, "ida", "Hal B.")
    expect set_name(clerk, "ida", "Hal") fails e and e.field == "name"
  })
}

test "an edit may leave a name that can't be read as it was" {
  play_on_old_data(clerk => {
    cora = Profile { name: unseen, role: :council }
    _ = clerk.send(
      Server.people.change(id_of(clerk, "cora"), Edit.of(cora, Profile { ..cora, role: :head }))
    )
    was = Details { name: unseen, budget_year: 2028 }
    _ = clerk.send(Server.town.change(Edit.of(was, Details { ..was, budget_year: 2029 })))
    rename_department(clerk, library, unseen, unseen)
    expect clerk.send(Server.packets.printout(issue_for(clerk, 2))).totals.spending == 14_500.25
  })
}
