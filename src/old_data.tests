// Earlier releases saved rows with no side, towns with no taxable value, and names and reasons that
// this one refuses. They all still have to work.
import calls { Edit }
import test_tabs { BrowserTab, css }
import time
import server/members
import server/rules
import server/saved_state
import server/scenarios { TestClient, anonymous, checkpoint, run_command, start_build, wait }
import server/store
import ../share/colors { Color }
import ../share/money { Amount, Usd }
import ./account { mailed_code, signed_in }
import ./budget
import ./lines
import ./main { usual_settings }
import ./packets
import ./people { id_of, Profile }
import ./register
import ./reset
import ./roles { Role }
import ./sample { unvalued_history }
import ./staircase
import ./state {
  Department, DepartmentId, EntryKind, EntryNumber, LineId, Name, PacketNumber, Revision, Signature,
  Year,
}
import ./testing/acts {
  give_value, issue_for, march, profile_of, rename, rename_department, revise, set_name,
}
import ./testing/larkspur { aid, books, fees, library, roads, salt }
import ./testing/readers {
  chosen_view, headline, markup_rows, printed_rows, rate_lines, stairs_shown, totals_shown,
}
import ./town { Details }
import ./wrenfield { Item, Office }

with scenarios

// These are the rows as they were saved before there was revenue.
data Town { name: Name, budget_year: Year, is_sample: Bool = false }
data Line { department: DepartmentId, name: Name, amount: Amount, last_entry: EntryNumber }

data Entry {
  line: LineId,
  line_name: Name,
  kind: EntryKind,
  was: Amount,
  now: Amount,
  total_after: Usd,
  reason: Text,
  signature: Signature,
}

data PacketLine {
  id: LineId,
  department: DepartmentId,
  department_name: Text,
  name: Text,
  amount: Amount,
}

data Packet {
  name: Text,
  color: Color,
  town: Town,
  meeting: time.Date,
  note: Text,
  lines: List<PacketLine>,
  total: Usd,
  last_entry: EntryNumber,
  signature: Signature,
}

// The tables that State had then, with none of its rules.
type Unruled {
  names: store.Table<Text, Name> = store.Table(),
  town: Town? = none,
  departments: store.Table<DepartmentId, Department> = store.Table(),
  heads: store.Table<Text, List<DepartmentId>> = store.Table(),
  lines: store.Table<LineId, Line> = store.Table(),
  entries: store.Table<EntryNumber, Entry> = store.Table(),
  packets: store.Table<PacketNumber, Packet> = store.Table(),
}

Unruled is store.Tables

Unruled is saved_state.Stored {
  keeps_members = true
  keeps_jobs = true

  fn rules(_before: Unruled, _after: Unruled, edit _tx: saved_state.Tx) {}
}

const old_database = saved_state.Database<Unruled>.new()
const unseen = "\u{200e}"
const nameless = 2  // the line

// Hal heads Roads, and Ida, who heads the Library, is called "Hal" too. Cora, the town, the
// Library, one line and its reason have nothing to read.
fn Unruled.save_odd_names(edit self, edit tx: saved_state.Tx) {
  @town = Town { name: unseen, budget_year: 2028 }
  @departments.put(roads, Department { name: "Roads" })
  @departments.put(library, Department { name: unseen })
  hal = @add_person(edit tx, "hal", "Hal")
  ida = @add_person(edit tx, "ida", "Hal")
  _ = @add_person(edit tx, "cora", unseen)
  @heads.put(hal, [roads])
  @heads.put(ida, [library])

  by_hal = Signature { user_id: hal, name: "Hal", at: tx.now }
  @add_line(roads, "Salt", 10_000, by_hal)
  @add_line(roads, unseen, 500.25, by_hal)
  @add_line(library, "Books", 4_000, Signature { ..by_hal, user_id: ida })
}

fn Unruled.add_person(edit self, edit tx: saved_state.Tx, who: Str, name: Name) -> Text {
  member = members.add_account(edit tx, "{who}@example.com", members.no_password(), old_database)
  if name == "Hal" {
    members.set_role(edit tx, member.id, Role.head.rank(), members.allowed_by_app(), old_database)
  }

  @names.put(member.id, name)
  copy member.id
}

// Its name is its reason too.
fn Unruled.add_line(
  edit self,
  department: DepartmentId,
  name: Name,
  amount: Amount,
  signature: Signature,
) {
  id = @lines.size() + 1
  @lines.put(id, Line { department, name, amount: 0, last_entry: 0 })
  @set(id, amount, :added, signature)
}

fn Unruled.set(edit self, id: LineId, amount: Amount, kind: EntryKind, signature: Signature) {
  (line, number) = (@lines.get(id) else never, @entries.size() + 1)
  total_after = (@entries.get(number - 1)?.total_after else 0) + amount - line.amount
  @lines.put(id, Line { ..line, amount, last_entry: number })
  @entries.put(number, Entry {
    line: id,
    line_name: line.name,
    kind,
    was: line.amount,
    now: amount,
    total_after,
    reason: line.name,
    signature,
  })
}

fn Unruled.issue(edit self, signature: Signature) {
  (color, name) = colors.after(@packets.size())
  printed = @lines.all().to_list().map(((id, line)) => PacketLine {
    id,
    department: line.department,
    department_name: (@departments.get(line.department) else never).name,
    name: line.name,
    amount: line.amount,
  })

  @packets.put(@packets.size() + 1, Packet {
    name,
    color,
    town: copy (@town else never),
    meeting: march(2),
    note: "",
    total: printed.sum(line => Usd(line.amount)),
    lines: printed,
    last_entry: @entries.size(),
    signature,
  })
}

// Hal's Salt is $10,000 and the Library's Books are $5,000, as Tangerine says.
fn Unruled.save_one_packet(edit self, edit tx: saved_state.Tx) {
  @town = Town { name: "Larkspur", budget_year: 2028 }
  @departments.put(roads, Department { name: "Roads" })
  @departments.put(library, Department { name: "Library" })
  by_hal = Signature { user_id: @add_person(edit tx, "hal", "Hal"), name: "Hal", at: tx.now }
  @heads.put(by_hal.user_id, [roads])
  @add_line(roads, "Salt", 10_000, by_hal)
  @add_line(library, "Books", 5_000, by_hal)
  @issue(by_hal)
}

// This is Wrenfield as it was, with only its spending. "Finance clerk" has since revised Paving,
// and renamed herself Grace.
fn Unruled.save_sample(edit self, edit tx: saved_state.Tx) {
  @town = Town { name: "Wrenfield", budget_year: 2028, is_sample: true }
  for office in Office.all {
    @departments.put(Int(office) + 1, Department { name: office.title })
  }

  made_up = Signature { user_id: @add_person(edit tx, "grace", "Grace"), name: "Sam", at: tx.now }
  for item in Item.all.filter(it => it.side is :spending) {
    @add_line(Int(item.office) + 1, item.title, item.amount, made_up)
  }

  for (_, event) in wrenfield.events {
    match event {
      :revise(item, amount, _) | :correct(item, amount, _) if item.side is :spending =>
        @set(Int(item) + 1, amount, :revised, made_up)
      :add(office, name, amount, _, :spending) => @add_line(Int(office) + 1, name, amount, made_up)
      :issue(_) => @issue(made_up)
      else => {}
    }
  }

  @set(Int(Item.paving) + 1, 350_000, :revised, Signature { ..made_up, name: "Finance clerk" })
}

// These are a packet and the tables as they were saved with revenue, but before there was a rate.
data UnvaluedPacket {
  name: Text,
  color: Color,
  town: Town,
  meeting: time.Date,
  note: Text,
  lines: List<state.PacketLine>,
  total: Usd,
  revenue: Usd,
  last_entry: EntryNumber,
  signature: Signature,
}

type Unvalued {
  town: Town? = none,
  sample_entries: Int = 42,
  departments: store.Table<DepartmentId, Department> = store.Table(),
  lines: store.Table<LineId, state.Line> = store.Table(),
  entries: store.Table<EntryNumber, state.Entry> = store.Table(),
  packets: store.Table<PacketNumber, UnvaluedPacket> = store.Table(),
}

Unvalued is store.Tables

Unvalued is saved_state.Stored {
  keeps_members = true
  keeps_jobs = true

  fn rules(_before: Unvalued, _after: Unvalued, edit _tx: saved_state.Tx) {}
}

const unvalued_database = saved_state.Database<Unvalued>.new()

fn Unvalued.save_sample(edit self, now: Moment) {
  town = Town { name: "Wrenfield", budget_year: 2028, is_sample: true }
  history = unvalued_history("clerk", now - 840h)
  (@town, @sample_entries) = (town, history.entries.size())
  for row in history.departments.all() { @departments.put(row.key(), row.value()) }
  for row in history.lines.all() { @lines.put(row.key(), row.value()) }
  for row in history.entries.all() { @entries.put(row.key(), row.value()) }
  for (number, packet) in history.packets.all().to_list() {
    state.Packet { name, color, meeting, note, spending, last_entry, signature, .. } = packet
    @packets.put(number, UnvaluedPacket {
      name,
      color,
      town,
      meeting,
      note,
      lines: packet.lines,
      total: spending,
      revenue: packet.revenue,
      last_entry,
      signature,
    })
  }
}

// These are today's tables, from before names were checked for direction controls.
type Unchecked {
  names: store.Table<Text, Name> = store.Table(),
  town: state.Town? = none,
  departments: store.Table<DepartmentId, Department> = store.Table(),
  heads: store.Table<Text, List<DepartmentId>> = store.Table(),
  lines: store.Table<LineId, state.Line> = store.Table(),
  entries: store.Table<EntryNumber, state.Entry> = store.Table(),
  packets: store.Table<PacketNumber, state.Packet> = store.Table(),
}

Unchecked is store.Tables

Unchecked is saved_state.Stored {
  keeps_members = true
  keeps_jobs = true

  fn rules(_before: Unchecked, _after: Unchecked, edit _tx: saved_state.Tx) {}
}

const unchecked_database = saved_state.Database<Unchecked>.new()
const turned_hal = "\u{202e}laH\u{202c}"  // the clerk's name
const second_roads = 3

// It has Hebrew, closes an isolate that it didn't open, and leaves an override and an isolate open.
const unruly_ending = " מלח\u{2069}\u{202e} שלג\u{2067} Jr"

// Since Tangerine, Salt has been "Grit", gone up to $91,000 and become "Grit mix", and State road
// aid has become "Aid". Every name, reason and note but the clerk's name ends in `ending`.
fn Unchecked.save_turned_names(edit self, edit tx: saved_state.Tx, ending: Str) {
  hal = members.add_account(edit tx, "hal@example.com", members.no_password(), unchecked_database)
  members.set_role(edit tx, hal.id, Role.head.rank(), members.allowed_by_app(), unchecked_database)
  by_hal = Signature { user_id: hal.id, name: "Hal{ending}", at: tx.now }
  town = state.Town { name: "Larkspur{ending}", budget_year: 2028 }
  @town = town
  @names.put(hal.id, "Hal{ending}")
  @heads.put(hal.id, [roads])

  var history = state.state_with(town)
  for i, name in ["Roads", "Library", "Roads\u{2800}"] {
    history.departments.put(i + 1, Department { name: "{name}{ending}" })
  }

  entries: List<(LineId, Text, Amount, Text)> = [
    (salt, "Salt", 10_000, "As last year"),
    (fees, "Late fees", 250.50, "As last year"),
    (books, "Books", 5_000, "As last year"),
    (aid, "State road aid", 4_000, "As last year"),
    (salt, "Grit\u{202e}", 10_000, "Clearer"),
    (salt, "Grit\u{202e}", 91_000, "A new quote\u{202e}"),
    (salt, "Grit mix", 91_000, "Clearer"),
    (aid, "Aid\u{202e}", 4_000, "Shorter"),
  ]

  for i, (line, name, amount, reason) in entries {
    if i == 4 {
      _ = history.issue_packet(town, march(2), "A first look{ending}", by_hal)
    }

    kind: EntryKind = match history.lines.get(line) {
      some(was) if was.amount == amount => :renamed(was.name)
      some(_) => :revised
      none => :added
    }

    history.record(
      Revision {
        line,
        department: if line == salt or line == aid { roads } else { library },
        side: if line == fees or line == aid { :revenue } else { :spending },
        name: "{name}{ending}",
        amount,
        kind,
        reason: "{reason}{ending}",
      },
      by_hal,
    )
  }

  for row in history.departments.all() { @departments.put(row.key(), row.value()) }
  for row in history.lines.all() { @lines.put(row.key(), row.value()) }
  for row in history.entries.all() { @entries.put(row.key(), row.value()) }
  for row in history.packets.all() { @packets.put(row.key(), row.value()) }
}

fn save_unchecked(ending: Str) {
  with saved_state.Store = unchecked_database.open(state.store_options) {
    members.add_admin_from_env_with(
      "ADMIN_EMAIL",
      "ADMIN_PASSWORD",
      unchecked_database,
      Role.clerk.rank(),
      (draft, clerk) => draft.state.names.put(clerk.id, turned_hal),
    )
    unchecked_database.change(rules.no_caller(), (db, tx) => db.save_turned_names(edit tx, ending))
  }
}

type OldData = odd_names | one_packet | sample | sample_with_revenue | turned_names | all_turned

fn server_or_old_release() -> u8 {
  which = OldData.from_name(Env.args().first() else "") else return main.main()
  save_old_data(which) catch _ { return 1 }
  0
}

fn save_old_data(which: OldData) {
  match which {
    :odd_names => save_unruled((db, tx) => db.save_odd_names(edit tx))
    :one_packet => save_unruled((db, tx) => db.save_one_packet(edit tx))
    :sample => save_unruled((db, tx) => db.save_sample(edit tx))
    :turned_names => save_unchecked("")
    :all_turned => save_unchecked(unruly_ending)
    :sample_with_revenue => {
      with saved_state.Store = unvalued_database.open(state.store_options) {
        unvalued_database.change(rules.no_caller(), (db, tx) => db.save_sample(tx.now))
      }
    }
  }
}

fn save_unruled(save: fn(edit Unruled, edit saved_state.Tx)) {
  with saved_state.Store = old_database.open(state.store_options) {
    old_database.change(rules.no_caller(), (db, tx) => save(edit db, edit tx))
  }
}

// The scene is given the clerk.
fn play_on_old_data(which: OldData, scene: fn(TestClient)) {
  scenarios.run(server_or_old_release, autostart: false, settings: usual_settings(), () => {
    expect run_command(which.name).exit_code == 0
    start_build(1, [])
    scene(signed_in("clerk"))
  })
}

fn let_in(clerk: TestClient, who: Str) -> TestClient {
  since = checkpoint()
  clerk.send(Server.people.invite_again(id_of(clerk, who)))
  anonymous().send(Server.reset.set_password(mailed_code(who, since), "a-password"))
  signed_in(who)
}

test "a line with no name to read opens with its total, and can be revised and renamed"
    with test_tabs {
  play_on_old_data(:odd_names, clerk => {
    today = clerk.send(Server.budget.today())
    expect today.totals.spending == 14_500.25
    expect today.departments.flat_map(it => it.subtotals).map(it => it.amount) == [10_500.25, 4_000]

    tab = clerk.open_tab("/lines/{nameless}")
    expect tab.texts(css(".history .difference")) == ["+$500.25"]
    tab.click("Revise")
    tab.type("New figure, in dollars", "600")
    tab.type("Why?", "A new quote")
    tab.click("Save")
    tab.click("Rename")
    tab.type("New name", "Sand")
    tab.type("Why?", "It had none")
    tab.click("Save")
    expect tab.texts(css("h1")) == ["Sand"]
    expect clerk.send(Server.register.for_line(nameless)).newest_first
        .map(it => (it.now, it.reason[..]))
      == [(600, "It had none"), (600, "A new quote"), (500.25, unseen)]
  })
}

test "two people who already share a name can both be edited, and both still make entries" {
  play_on_old_data(:odd_names, clerk => {
    for i, who in ["hal", "ida"] {
      was = profile_of(clerk, who)
      expect was.name == "Hal"
      _ = clerk.send(
        Server.people.change(
          id_of(clerk, who),
          Edit.of(was, Profile { ..was, departments: [roads, library] }),
        )
      )
      revise(let_in(clerk, who), salt, if i == 0 { 9_000 } else { 8_000 })
    }

    // Both have signed with it, so whoever gives it up can't have it back.
    set_name(clerk, "ida", "Hal B.")
    expect set_name(clerk, "ida", "Hal") fails e and e.field == "name"
  })
}

test "an edit may leave a name that can't be read as it was" {
  play_on_old_data(:odd_names, clerk => {
    cora = Profile { name: unseen, role: :council }
    _ = clerk.send(
      Server.people.change(id_of(clerk, "cora"), Edit.of(cora, Profile { ..cora, role: :head }))
    )
    was = Details { name: unseen, budget_year: 2028 }
    _ = clerk.send(Server.town.change(Edit.of(was, Details { ..was, budget_year: 2029 })))
    rename_department(clerk, library, unseen, unseen)
    expect clerk.send(Server.packets.printout(issue_for(clerk, 2))).totals.spending == 14_500.25
  })
}

// ## From before there was revenue

test "an old packet prints as it did, and its staircase says that it listed no revenue"
    with test_tabs {
  play_on_old_data(:one_packet, clerk => {
    tab = clerk.open_tab("/")
    expect tab.texts(css(".today > *")) == ["Today's draft comes to", "$15,000"]
    expect tab.texts(css(".packet .count")) == ["Up to date"]
    tab.visit("/since/1")
    expect tab.count(css(".measures, .asides")) == 0
    tab.visit("/packets/1")
    as_issued = tab.screen()
    expect printed_rows(tab) == [
      "Roads $10,000.00", "Salt $10,000.00", "Library $5,000.00", "Books $5,000.00",
      "Total $15,000.00",
    ]

    _ = let_in(clerk, "hal").send(Server.lines.add(roads, "State road aid", 4_000, "New", :revenue))
    tab.reload()
    expect tab.screen() == as_issued

    tab.visit("/since/1")
    listed_none = "Your copy listed no revenue, so its revenue counts as $0."
    expect chosen_view(tab) == ["Spending"] and stairs_shown(tab) == "$15,000.00"
    expect headline(tab)
      == "With no steps, spending is still | $15,000 | Revenue has 1 change. {listed_none}"
    tab.click("Taxes")
    expect stairs_shown(tab) == "$15,000.00 | 1 | −$4,000 | New total $11,000.00"
    expect tab.texts(css(".asides")) == [listed_none]
    tab.click("Revenue")
    expect stairs_shown(tab) == "$0.00 | 1 | +$4,000 | New total $4,000.00"
    expect tab.texts(css(".asides")) == ["Spending has no changes. {listed_none}"]

    tab.click("Mark up your copy")
    expect markup_rows(tab) == [
      "Revenue subtotal | Roads | New subtotal | $4,000.00 | +$4,000",
      "State road aid Revenue | Roads | New line | $4,000.00 | +$4,000",
      "Revenue | All departments | New total | $4,000.00 | ",
      "To be raised by taxes | All departments | New total | $11,000.00 | ",
    ]
  })
}

test "an old sample gains no revenue, and its first real entry still holds a name" {
  play_on_old_data(:sample, clerk => {
    stairs = clerk.send(Server.staircase.since(2))
    expect not stairs.has_revenue
    expect (stairs.printed, stairs.steps.size, stairs.today) == (3_056_457.48, 16, 3_061_873.33)

    expect clerk.send(Server.people.invite("pat@example.com", Profile {
      name: "Finance clerk",
      role: :council,
    })) fails e and e.field == "name"

    clerk.send(Server.people.invite("sam@example.com", Profile { name: "Sam", role: :council }))
  })
}

// ## From before there was a rate

test "an old sample with revenue has the same figures and no rate, until the clerk gives a value"
    with test_tabs {
  play_on_old_data(:sample_with_revenue, clerk => {
    tab = clerk.open_tab("/")
    expect totals_shown(tab)[1..]
      == ["Spending $3,063,873.33", "Revenue $608,200.00", "To be raised by taxes $2,455,673.33"]
    expect rate_lines(tab).is_empty()

    give_value(clerk, "$186,400,000")
    tab.reload()
    expect tab.texts(css(".tax-rate strong")) == ["$13.18"]
    tab.visit("/packets/4")
    expect totals_shown(tab, ".closing")[3] == "To be raised by taxes $2,442,290.68"
    expect rate_lines(tab).is_empty()
  })
}

// ## From before names were checked for direction controls

test "such names open with the same figures, and can be kept or replaced" {
  play_on_old_data(:turned_names, clerk => {
    totals = clerk.send(Server.budget.today()).totals
    expect (totals.spending, totals.revenue) == (96_000, 4_250.50)

    hal = let_in(clerk, "hal")
    revise(hal, aid, 4_100)
    expect rename(hal, aid, "Aid\u{202e}") fails e and e.message == "That's already its name."
    expect rename(hal, aid, "State aid") succeeds
    expect set_name(clerk, "clerk", turned_hal) succeeds
  })
}

test "a department's name may be left as it was, though it now counts as another's" {
  play_on_old_data(:turned_names, clerk => {
    expect rename_department(clerk, roads, "Roads", "Roads") succeeds
    expect rename_department(clerk, second_roads, "Roads\u{2800}", "Roads\u{2800}") succeeds
    expect rename_department(clerk, second_roads, "Roads\u{2800}", "Roads") fails e
      and e.field == "name"
  })
}

// What a name or a reason could turn around: each direction control that isn't one of a pair of
// isolates, each Hebrew letter outside such a pair, and each amount inside one.
fn unisolated(text: Str) -> List<Char> {
  var found = List<Char>(), is_isolated = false
  for character in text.chars {
    match character {
      '\u{2068}' if not is_isolated => is_isolated = true
      '\u{2069}' if is_isolated => is_isolated = false
      '\u{202a}'..='\u{202e}' | '\u{2066}'..='\u{2069}' => found.push(character)
      'א'..='ת' if not is_isolated => found.push(character)
      '$' if is_isolated => found.push(character)
      else => {}
    }
  }

  found
}

test "an old name or reason doesn't turn the figures beside it around" with test_tabs {
  (address, story) = each(("/lines/{salt}", ".story"), ("/register", "tbody tr"))
  play_on_old_data(:turned_names, clerk => {
    tab = clerk.open_tab(address)
    for sentence in ["It's still $91,000.", "Went up from $10,000 to $91,000."] {
      expect tab.texts(css(story, showing: sentence)).map(it => unisolated(it).size) == [0]
    }
  })
}

fn expect_all_isolated(tab: BrowserTab) {
  expect unisolated(tab.title()) == [] and unisolated(tab.texts(css("body")).join("")) == []
}

test "no name, reason or note can turn anything around, on any screen" with test_tabs {
  set_time_limit(2m)
  play_on_old_data(:all_turned, clerk => {
    rename_department(clerk, roads, "Roads{unruly_ending}", "Roads כביש")
    was = Details { name: "Larkspur{unruly_ending}", budget_year: 2028 }
    tab = let_in(clerk, "hal").open_tab("/account")
    expect_all_isolated(tab)
    tab.visit("/packets/1")
    expect_all_isolated(tab)
    _ = clerk.send(Server.town.change(Edit.of(was, Details { ..was, name: "Lark עיר" })))
    for address in [
      "/",
      "/budget",
      "/lines/{salt}",
      "/since/1",
      "/since/1?reading=markups",
      "/register",
    ] {
      tab.visit(address)
      expect_all_isolated(tab)
    }

    for button in ["Filter by Department", "Filter by Who"] {
      tab.click(button)
      expect_all_isolated(tab)
      tab.press("escape")
    }
  })
}

test "nor in any form, or in what's said of a save" with test_tabs {
  set_time_limit(2m)
  play_on_old_data(:all_turned, clerk => {
    hal = let_in(clerk, "hal")
    tab = clerk.open_tab("/town")
    for opener in ["Edit Hal", "Disable Hal", "Invite someone"] {
      tab.click(
        css("button[aria-label^='{opener}'], button:not([aria-label])", showing: opener.cut(' ').0)
      )
      expect_all_isolated(tab)
      tab.click("Cancel")
    }

    tab.visit("/budget")
    tab.click(css(".department:has([href='/lines/{salt}']) .add"))
    tab.type("What's it for?", "חול")
    tab.type("Amount, in dollars", "100")
    tab.type("Why?", "It's needed")
    expect_all_isolated(tab)
    tab.click("Add the line")
    expect tab.has_text(css("[data-kind]"), "Added")
    expect_all_isolated(tab)

    tab.visit("/lines/{salt}")
    tab.click("Rename")
    expect_all_isolated(tab)
    tab.click("Cancel")
    tab.click("Correct entry 1")
    tab.type("New figure, in dollars", "9000")
    tab.type("What was wrong?", "It was too high")
    revise(hal, salt, 12_000, "Ice{unruly_ending}")
    wait(5s)
    tab.click("Save")
    expect tab.has_text(css("dialog"), "Do you still want it?")
    expect_all_isolated(tab)
    tab.click("Save")
    expect tab.has_text(css("[data-kind]"), "is now $9,000.")
    expect_all_isolated(tab)
  })
}
