// These tests break each rule on purpose. The mutations never do, so nothing else would notice if a
// rule were weakened or removed.

// Hal heads Roads, whose one line is Salt. Parks has Mowing, and no head. One packet is out.
fn sample_state() -> State {
  var sample = State { town: Town { name: "Larkspur", budget_year: 2028 } }
  sample.names.put("hal", "Hal")
  sample.departments.put(roads, Department { name: "Roads" })
  sample.departments.put(parks, Department { name: "Parks" })
  sample.heads.put("hal", [roads])
  sample.record(Revision { ..salt_at(100), kind: :added }, signed_by("clerk"))
  sample.record(Revision { ..mowing_at(50), kind: :added }, signed_by("clerk"))
  _ = issue_as(edit sample, "clerk")
  sample
}

pub fn state_with(town: Town) -> State { State { town } }

fn issue_as(edit db: State, user_id: Str) -> PacketNumber {
  db.issue_packet(copy (db.town else never), time.date(Moment.epoch()), "", signed_by(user_id))
}

const roads = 1
const parks = 2

fn salt_at(amount: Amount) -> Revision {
  Revision {
    line: 1,
    department: roads,
    side: :spending,
    name: "Salt",
    amount,
    kind: :revised,
    reason: "Ice",
  }
}

fn mowing_at(amount: Amount) -> Revision {
  Revision {
    line: 2,
    department: parks,
    side: :spending,
    name: "Mowing",
    amount,
    kind: :revised,
    reason: "Rain",
  }
}

fn signed_by(user_id: Str) -> Signature {
  Signature { user_id, name: if user_id == "hal" { "Hal" } else { "" }, at: Moment.epoch() }
}

// Returns the name of the rule that refuses this edit, if one does.
fn broken_rule(user_id: Str, role: Role, make_edit: fn(edit State)) -> Text? {
  before = sample_state()
  var after = copy before, tx = saved_state.fake_tx(user_id, Moment.epoch(), role.rank())
  make_edit(edit after)
  saved_state.run_rules(before, after, edit tx)
  tx.broken_rule.map(error => "{error.text()}")
}

test "only the clerk changes someone's name" {
  expect broken_rule("clerk", :clerk, db => db.names.put("hal", "Harold")) is none
  expect broken_rule(each("hal", "cy"), :head, db => db.names.put("hal", "The mayor"))
    == "only the clerk changes someone's name"
}

test "only the clerk sets up the town, its departments and their heads" {
  (role, rule) = (
    each(Role.council, Role.head),
    "only the clerk sets up the town, its departments and their heads",
  )
  expect broken_rule("hal", role, db => { db.town = none }) == rule
  valued = Town { name: "Larkspur", budget_year: 2028, taxable_value: 3_000_000 }
  expect broken_rule("hal", role, db => { db.town = valued }) == rule
  expect broken_rule("clerk", :clerk, db => { db.town = valued }) is none
  expect broken_rule("hal", role, db => db.departments.put(3, Department { name: "Zoo" })) == rule
  expect broken_rule("hal", role, db => db.heads.put("hal", [1, 2])) == rule
  expect broken_rule("clerk", :clerk, db => db.heads.put("hal", [1, 2])) is none
}

test "not even the clerk removes a department" {
  expect broken_rule("clerk", :clerk, db => db.departments.remove(parks))
    == "a department is never removed"
}

test "only the clerk or its department's head changes a line" {
  rule = "only the clerk or its department's head changes a line, and it's never moved or removed"
  expect broken_rule("hal", :head, db => db.record(salt_at(120), signed_by("hal"))) is none
  expect broken_rule("clerk", :clerk, db => db.record(salt_at(120), signed_by("clerk"))) is none
  expect broken_rule("hal", :head, db => db.record(mowing_at(60), signed_by("hal"))) == rule
  expect broken_rule("hal", :council, db => db.record(salt_at(120), signed_by("hal"))) == rule

  taken_over = Revision { ..mowing_at(60), department: roads }
  expect broken_rule("hal", :head, db => db.record(taken_over, signed_by("hal"))) == rule
  expect broken_rule("clerk", :clerk, db => db.lines.remove(1)) == rule
}

test "nobody slips in an entry for a line that isn't theirs, even one that moves no money" {
  remark = Entry {
    ..(sample_state().entries.get(2) else never),
    was: 50,
    signature: signed_by("hal"),
  }

  expect broken_rule("hal", :head, db => db.entries.put(3, remark))
    == "only the clerk or a line's head makes an entry for it"
}

test "not even the clerk changes or removes an entry" {
  rule = "an entry is never changed or removed"
  expect broken_rule("clerk", :clerk, db => db.entries.remove(2)) == rule
  reworded = Entry { ..(sample_state().entries.get(2) else never), reason: "Sun" }
  expect broken_rule("clerk", :clerk, db => db.entries.put(2, reworded)) == rule
}

test "an entry can't be signed as someone else, or backdated" {
  forged = each(
    Signature { ..signed_by("hal"), user_id: "ida" },
    Signature { ..signed_by("hal"), name: "Ida" },
    Signature { ..signed_by("hal"), at: Moment.epoch() - 24h },
  )
  expect broken_rule("hal", :head, db => db.record(salt_at(120), forged))
    == "an entry says who made it, and when"
}

test "nobody saves a reason or a name that can't be read" {
  unseen = "\u{200e}"
  expect broken_rule(
    "hal",
    :head,
    db => db.record(Revision { ..salt_at(120), reason: unseen }, signed_by("hal")),
  ) == "a new entry has a reason that can be read"

  rule = "a new name can be read"
  renaming = Revision { ..salt_at(100), name: unseen, kind: :renamed("Salt") }
  expect broken_rule("hal", :head, db => db.record(renaming, signed_by("hal"))) == rule
  expect broken_rule("clerk", :clerk, db => db.names.put("hal", unseen)) == rule
  expect broken_rule("clerk", :clerk, db => db.departments.put(roads, Department { name: unseen }))
    == rule
  expect broken_rule("clerk", :clerk, db => { db.town = Town { name: unseen, budget_year: 2028 } })
    == rule
}

test "nobody saves a name that sets the direction of text" {
  (name, rule) = ("\u{202e}laH", "a new name has no direction controls")
  renaming = Revision { ..salt_at(100), name, kind: :renamed("Salt") }
  expect broken_rule("hal", :head, db => db.record(renaming, signed_by("hal"))) == rule
  expect broken_rule("clerk", :clerk, db => db.names.put("clerk", name)) == rule
  expect broken_rule("clerk", :clerk, db => db.departments.put(roads, Department { name })) == rule
  expect broken_rule("clerk", :clerk, db => { db.town = Town { name, budget_year: 2028 } }) == rule
}

test "a figure can't change without an entry" {
  quietly_raised = Line { department: roads, name: "Salt", amount: 100.01, last_entry: 1 }
  expect broken_rule("clerk", :clerk, db => db.lines.put(1, quietly_raised))
    == "a line's figure is the sum of its entries"
}

test "not even the clerk changes or removes a packet" {
  rule = "an issued packet never changes"
  expect broken_rule("clerk", :clerk, db => db.packets.remove(1)) == rule
  reworded = Packet { ..(sample_state().packets.get(1) else never), note: "Ignore page 2" }
  expect broken_rule("clerk", :clerk, db => db.packets.put(1, reworded)) == rule
}

test "only the clerk issues a packet, in her own name and with every entry so far" {
  rule = "only the clerk issues a packet, in her own name and with every entry so far"
  expect broken_rule("clerk", :clerk, db => { _ = issue_as(edit db, "clerk") }) is none
  expect broken_rule("clerk", :clerk, db => { _ = issue_as(edit db, "hal") }) == rule
  expect broken_rule("hal", :head, db => { _ = issue_as(edit db, "hal") }) == rule

  behind = Packet { ..(sample_state().packets.get(1) else never), last_entry: 1 }
  expect broken_rule("clerk", :clerk, db => db.packets.put(2, behind)) == rule
}

// None of these changes the packet's total.
type Misprint =
  | swapped_figures
  | left_out
  | doubled
  | renamed
  | moved
  | wrong_side
  | wrong_heading
  | wrong_id
  | wrong_town
  | wrong_taxable_value

fn spoil(edit packet: Packet, how: Misprint) {
  match how {
    :swapped_figures => {
      packet.lines[0].amount = 50
      packet.lines[1].amount = 100
    }
    :left_out => packet.lines.truncate(2)
    :doubled => packet.lines.push(copy packet.lines[2])
    :renamed => packet.lines[0].name = "Sand"
    :moved => packet.lines[0].department = parks
    :wrong_side => packet.lines[2].side = :revenue
    :wrong_heading => packet.lines[0].department_name = "Parks"
    :wrong_id => packet.lines[2].id = 4
    :wrong_town => packet.town.budget_year = 2029
    :wrong_taxable_value => packet.town.taxable_value = 1
  }
}

test "a packet can't differ from the draft, even if its total is right" {
  (how, signs) =
    (each(Misprint.all), Revision { ..salt_at(0), line: 3, name: "Signs", kind: :added })
  expect broken_rule("clerk", :clerk, db => {
    db.record(signs, signed_by("clerk"))
    _ = db.packets.update(issue_as(edit db, "clerk"), packet => spoil(edit packet, how))
  }) == "a packet holds the draft as it stands, line by line"
}

test "a real town can't be marked as the sample, to let made-up entries in" {
  as_sample = Town { name: "Larkspur", budget_year: 2028, is_sample: true }
  expect broken_rule("clerk", :clerk, db => { db.town = each(some(as_sample), none) })
    == "a real town and the sample are never mixed up"
}

test "a real entry can't be counted into the sample's history" {
  expect broken_rule("clerk", :clerk, db => { db.sample_entries += 1 })
    == "the sample's history ends where it did when it was loaded"
}

test "no entry or packet can be a cent out" {
  expect broken_rule("hal", :head, db => {
    db.record(salt_at(120), signed_by("hal"))
    _ = db.entries.update(3, entry => { entry.spending_after += 0.01 })
  }) == "each entry carries the running total forward"

  misprint = Packet { ..(sample_state().packets.get(1) else never), spending: 150.01 }
  expect broken_rule("clerk", :clerk, db => db.packets.put(2, misprint))
    == "a packet's total is the running total at its last entry"
}

// This is entry 3.
fn add_aid(edit db: State) {
  aid = Revision { ..salt_at(40), line: 3, side: :revenue, name: "Aid", kind: :added }
  db.record(aid, signed_by("clerk"))
}

test "not even the clerk moves a line to the other side" {
  expect broken_rule("clerk", :clerk, db => {
    _ = db.lines.update(1, line => { line.side = :revenue })
  }) == "a line never changes sides"

  crossing = Revision { ..salt_at(120), side: :revenue }
  expect broken_rule("clerk", :clerk, db => db.record(crossing, signed_by("clerk")))
    == "a line never changes sides"
}

test "an entry on one side can't move the other side's total" {
  expect broken_rule("clerk", :clerk, db => add_aid(edit db)) is none
  rule = "each entry carries the running total forward"
  expect broken_rule("clerk", :clerk, db => {
    add_aid(edit db)
    _ = db.entries.update(3, entry => { entry.spending_after -= 40 })
  }) == rule

  expect broken_rule("clerk", :clerk, db => {
    db.record(salt_at(120), signed_by("clerk"))
    _ = db.entries.update(3, entry => { entry.revenue_after += 0.01 })
  }) == rule

  // This one adds up, but on the wrong side for its line.
  expect broken_rule("clerk", :clerk, db => {
    add_aid(edit db)
    _ = db.entries.update(3, entry => {
      entry = Entry { ..entry, side: :spending, spending_after: 190, revenue_after: 0 }
    })
  }) == "a line is as its latest entry left it"
}

test "a packet's revenue can't be a cent out" {
  expect broken_rule("clerk", :clerk, db => {
    add_aid(edit db)
    _ = db.packets.update(issue_as(edit db, "clerk"), packet => { packet.revenue += 0.01 })
  }) == "a packet's total is the running total at its last entry"
}

// Entry 1 is Salt's and entry 2 is Mowing's. This makes entries 3 and 4, both for Salt.
fn correct_salt(edit db: State, mistake: EntryNumber) {
  db.record(Revision { ..salt_at(120), kind: :corrected(mistake) }, signed_by("hal"))
  db.record(salt_at(130), signed_by("hal"))
}

test "a correction can't point to another line's entry, to itself, to a later one or to nothing" {
  expect broken_rule("hal", :head, db => correct_salt(edit db, 1)) is none
  mistake = each(2, 3, 4, 0, 99)
  expect broken_rule("hal", :head, db => correct_salt(edit db, mistake))
    == "a correction points to an earlier entry of the same line"
}

test "a rename can't move a cent" {
  renaming = Revision { ..salt_at(100), name: "Sand", kind: :renamed("Salt") }
  expect broken_rule("hal", :head, db => db.record(renaming, signed_by("hal"))) is none
  padded = Revision { ..renaming, amount: 100.01 }
  expect broken_rule("hal", :head, db => db.record(padded, signed_by("hal")))
    == "a rename moves no money"
}

test "a line can't be renamed without an entry, or hide an entry from an old screen" {
  rule = "a line is as its latest entry left it"
  salt = Line { department: roads, name: "Salt", amount: 100, last_entry: 1 }
  expect broken_rule("hal", :head, db => db.lines.put(1, Line { ..salt, name: "Sand" })) == rule
  expect broken_rule("hal", :head, db => db.lines.put(1, Line { ..salt, last_entry: 2 })) == rule
  expect broken_rule("hal", :head, db => {
    db.record(Revision { ..salt_at(100), kind: :corrected(1) }, signed_by("hal"))
    db.lines.put(1, salt)
  }) == rule
}
