// Adding, revising and renaming the draft's lines. Each of these makes one entry in the register.
import calls { Seen }
import server/backend { Tx }
import ../share/bidi
import ../share/money { Amount }
import ../share/totals { Side }
import ./access
import ./new_text
import ./spelling
import ./state { DepartmentId, EntryKind, EntryNumber, Line, LineId, Name, Reason, Revision, State }

// A line as someone saw it when they chose to change it. `last_entry` tells two equal amounts
// apart, so a figure that was changed and changed back still counts as new.
pub data Figure { line: LineId, amount: Amount, last_entry: EntryNumber }

pub fn Figure.new(id: LineId, line: Line) -> Figure {
  Figure { line: id, amount: line.amount, last_entry: line.last_entry }
}

export mutation add(
  edit db: State,
  edit tx: Tx,
  department: DepartmentId,
  name: Name,
  amount: Amount,
  reason: Reason,
  side: Side = :spending,
) -> LineId {
  // It's accepted just when it's the caller's department, no line there has that name on either
  // side, the name has no direction controls, and it and the reason can be read.
  claim succeeds
    == (may_change(old db, old tx, department)
      and is_name_free(old db, department, none, name)
      and spelling.is_legible(name)
      and not bidi.has_controls(name)
      and spelling.is_legible(reason))

  // It makes a line that wasn't there, by one entry that takes it from $0 to the amount.
  claim if succeeds {
    (old db).lines.row(result) is none
      and db.lines.row(result)
        == Line { department, side, name, amount, last_entry: db.entries.size() }
      and db.has_one_more_entry(old db, result)
      and db.entries.row(db.entries.size()) is some(entry)
      and (entry.kind, entry.reason) == (:added, reason)
  }

  claim if succeeds { moves_only(side, amount.units, old db, db) }

  access.check_may_revise(db, tx, department)
  new_text.check_name(name)
  new_text.check_reason(reason)
  line = db.next_line()
  check_name_is_free(db, department, line, name)
  db.record(
    Revision { line, department, side, name, amount, kind: :added, reason },
    db.signature(tx),
  )
  line
}

// `corrects` is the entry whose mistake this one fixes, if there is one.
export mutation revise(
  edit db: State,
  edit tx: Tx,
  seen: Seen<Figure>,
  amount: Amount,
  reason: Reason,
  corrects: EntryNumber? = none,
) {
  // A revision is only saved over the very figure that its author saw, and is saved as they gave
  // it.
  claim if succeeds {
    (old db).lines.row(seen.value.line) is some(before)
      and before.last_entry == seen.value.last_entry
      and db.entries.row(db.entries.size()) is some(entry)
      and (entry.line, entry.was, entry.now) == (seen.value.line, seen.value.amount, amount)
      and entry.reason == reason
      and db.lines.row(entry.line)?.amount == amount
  }

  // It makes one entry, which is marked as a correction if it is one, and changes only the amount.
  claim if succeeds and (old db).lines.row(seen.value.line) is some(before) {
    db.lines.row(seen.value.line) == Line { ..before, amount, last_entry: db.entries.size() }
      and db.has_one_more_entry(old db, seen.value.line)
      and db.entries.row(db.entries.size())?.kind
        == if corrects is some(mistake) { EntryKind.corrected(mistake) } else { EntryKind.revised }
  }

  claim if succeeds and (old db).lines.row(seen.value.line) is some(before) {
    moves_only(before.side, amount.units - before.amount.units, old db, db)
  }

  // From an up-to-date screen, and with a reason that can be read, it's accepted if it changes the
  // amount or corrects this line's entry.
  spec makes_sense = match corrects {
    some(mistake) => (old db).entries.row(mistake)?.line == seen.value.line
    none => amount != seen.value.amount
  }

  claim succeeds
    == (may_change_as_seen(old db, old tx, seen.value)
      and makes_sense
      and spelling.is_legible(reason))

  id = seen.value.line
  Line { department, side, name, amount: was, .. } = line_as_seen(db, tx, seen)
  new_text.check_reason(reason)
  var kind = EntryKind.revised
  if corrects is some(number) {
    if db.entries.get(number)?.line != id { fail calls.invalid("That entry isn't for this line.") }
    kind = :corrected(number)
  } else if amount == was {
    // A correction may leave the amount alone, since the mistake may have been in the reason.
    fail calls.invalid("The line is already {money.short(was)}.", field: "amount")
  }

  db.record(Revision { line: id, department, side, name, amount, kind, reason }, db.signature(tx))
}

export mutation rename(
  edit db: State,
  edit tx: Tx,
  seen: Seen<Figure>,
  name: Name,
  reason: Reason,
) {
  // It's accepted just when it's from an up-to-date screen, the name and the reason can be read,
  // and the name is new to the department and has no direction controls.
  claim succeeds
    == (may_change_as_seen(old db, old tx, seen.value)
      and spelling.is_legible(name)
      and not bidi.has_controls(name)
      and spelling.is_legible(reason)
      and (old db).lines.row(seen.value.line) is some(before)
      and spelling.as_shown(name) != spelling.as_shown(before.name)
      and is_name_free(old db, before.department, seen.value.line, name))

  // It makes one entry, which keeps the old name, and changes only the name.
  claim if succeeds and (old db).lines.row(seen.value.line) is some(before) {
    db.lines.row(seen.value.line) == Line { ..before, name, last_entry: db.entries.size() }
      and db.has_one_more_entry(old db, seen.value.line)
      and db.entries.row(db.entries.size()) is some(entry)
      and (entry.kind, entry.reason) == (:renamed(before.name), reason)
  }

  // So it moves no money.
  claim every side: Side { db.cents_in_lines(side) == (old db).cents_in_lines(side) }

  id = seen.value.line
  Line { department, side, name: old_name, amount, .. } = line_as_seen(db, tx, seen)
  if name != old_name { new_text.check_name(name) }
  new_text.check_reason(reason)
  if spelling.as_shown(name) == spelling.as_shown(old_name) {
    fail calls.invalid("That's already its name.", field: "name")
  }

  check_name_is_free(db, department, id, name)
  kind = EntryKind.renamed(old_name)
  db.record(Revision { line: id, department, side, name, amount, kind, reason }, db.signature(tx))
}

// Returns the line if the caller may change it, and has seen its latest entry.
fn line_as_seen(db: State, tx: Tx, seen: Seen<Figure>) -> Line {
  id = seen.value.line
  line = access.line_to_revise(db, tx, id)
  seen.check_unchanged(
    Figure(id, line),
    "Someone has just changed this line, and it's now {money.short(line.amount)}. Nothing of yours was saved.",
  )

  line
}

fn check_name_is_free(db: State, department: DepartmentId, id: LineId, name: Str) {
  claim succeeds == is_name_free(db, department, id, name)

  key = spelling.key(name)
  for row in db.lines.all() {
    other = row.value()
    if row.key() == id or other.department != department { continue }
    if spelling.key(other.name) == key {
      fail calls.invalid("This department already has a line with that name.", field: "name")
    }
  }
}

// ## What the claims above mean

// One side's total has moved by this much, and the other's not at all.
spec fn moves_only(side: Side, cents: Int, before: State, after: State) -> Bool {
  every other: Side {
    after.cents_in_lines(other) - before.cents_in_lines(other)
      == if other == side { cents } else { 0 }
  }
}

spec fn may_change(db: State, tx: Tx, department: DepartmentId) -> Bool {
  db.departments.row(department) is not none and db.lets_revise(tx.user_id, tx.role, department)
}

// The caller may change this line, and their screen showed its amount and its latest entry.
spec fn may_change_as_seen(db: State, tx: Tx, seen: Figure) -> Bool {
  db.lines.row(seen.line) is some(line)
    and (line.amount, line.last_entry) == (seen.amount, seen.last_entry)
    and may_change(db, tx, line.department)
}

// No line of the department has a name that counts as this one, other than the `except` one.
spec fn is_name_free(db: State, department: DepartmentId, except: LineId?, name: Str) -> Bool {
  every id: LineId {
    if db.lines.row(id) is some(line) and line.department == department and id != except {
      spelling.key(line.name) != spelling.key(name)
    }
  }
}
