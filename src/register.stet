// Reading the register's entries, all together or for one line.
import fields
import server/backend { User }
import ../share/money { Usd }
import ../share/totals { Side }
import ./access
import ./lines { Figure }
import ./state { Entry, EntryNumber, LineId, State }

pub type Kind = added | revised | corrected(entry: EntryNumber) | renamed(old_name: Text)

// An entry as the page shows it. `corrected_by` is the latest entry that corrects this one.
pub data Change {
  key number: EntryNumber,
  line: LineId,
  line_name: Text,
  department: Text,
  side: Side,
  kind: Kind,
  was: Usd,
  now: Usd,
  difference: Usd,
  reason: Text,
  author: Text,
  at: Moment,
  corrected_by: EntryNumber?,
}

pub Change is fields.Fields

// It says just what the register's entry of that number says: who changed what, when and why.
pub spec fn Change.is_true_to(self, db: State) -> Bool {
  entry = db.entries.row(@number) else return false
  line = db.lines.row(entry.line) else return false
  is_same_kind = match entry.kind {
    :added => @kind is :added
    :revised => @kind is :revised
    :corrected(mistake) => @kind == :corrected(mistake)
    :renamed(old_name) => @kind is :renamed(shown) and shown == old_name
  }

  is_same_kind
    and @line == entry.line
    and @line_name == entry.line_name
    and @side == entry.side
    and db.departments.row(line.department)?.name == @department
    and (@was.units, @now.units) == (entry.was.units, entry.now.units)
    and @difference.units == entry.now.units - entry.was.units
    and @reason == entry.reason
    and (@author, @at) == (entry.signature.name, entry.signature.at)
    and is_latest_correction(db, @corrected_by, @number)
}

// It's none only if no entry corrects the mistake.
spec fn is_latest_correction(db: State, correction: EntryNumber?, mistake: EntryNumber) -> Bool {
  is_a_correction = if correction is some(latest) {
    db.entries.row(latest)?.kind == :corrected(mistake)
  }

  is_a_correction and every number: EntryNumber {
    if db.entries.row(number)?.kind == :corrected(mistake) {
      correction is some(latest) and number <= latest
    }
  }
}

pub fn Change.new(db: State, number: EntryNumber) -> Change {
  claim result.number == number and result.is_true_to(db)

  entry = db.entries.get(number) else panic("entries are numbered in order")
  Change {
    number,
    line: entry.line,
    line_name: entry.line_name,
    department: db.department_name(line_of(db, entry).department),
    side: entry.side,
    kind: match entry.kind {
      :added => :added
      :revised => :revised
      :corrected(mistake) => :corrected(mistake)
      :renamed(old_name) => :renamed(old_name)
    },
    was: entry.was,
    now: entry.now,
    difference: entry.change(),
    reason: entry.reason,
    author: entry.signature.name,
    at: entry.signature.at,
    corrected_by: db.entries.all_with_key(it => it.corrects, number).keys().last(),
  }
}

fn line_of(db: State, entry: Entry) -> state.Line {
  db.lines.get(entry.line) else panic("a line is never removed")
}

export query newest_first(_user: User, db: State) -> List<Change> {
  // Every entry is listed once, just as it was saved.
  claim succeeds and every change in result { change.is_true_to(db) }
  claim every number: EntryNumber {
    if succeeds and db.entries.row(number) is not none {
      result.any(change => change.number == number)
    }
  }

  claim succeeds and every i in 1..result.size { result[i - 1].number > result[i].number }

  db.entries.all().reversed().keys().map(number => Change(db, number))
}

// A line as it stands, with the entry that made it so.
pub data DraftLine { key id: LineId, name: Text, side: Side, figure: Figure, latest: Change }

pub fn DraftLine.new(db: State, id: LineId, line: state.Line) -> DraftLine {
  // What a page is shown is what its save is later checked against.
  claim result.id == id and result.name == line.name and result.side == line.side
  claim result.figure == Figure { line: id, amount: line.amount, last_entry: line.last_entry }
  claim result.latest.number == line.last_entry and result.latest.is_true_to(db)

  DraftLine {
    id,
    name: line.name,
    side: line.side,
    figure: Figure(id, line),
    latest: Change(db, line.last_entry),
  }
}

pub data LineHistory { line: DraftLine, may_revise: Bool, newest_first: List<Change> }

export query for_line(user: User, db: State, id: LineId) -> LineHistory {
  // Every line has a history to read, under its own name and figure.
  claim succeeds == (db.lines.row(id) is not none)
  claim if succeeds and db.lines.row(id) is some(saved) {
    result.line.name == saved.name
      and result.line.side == saved.side
      and result.line.figure
        == Figure { line: id, amount: saved.amount, last_entry: saved.last_entry }
  }

  // A line's history has each of its entries once, even one that was corrected, and no others.
  claim if succeeds {
    every change in result.newest_first { change.line == id and change.is_true_to(db) }
  }

  claim every number: EntryNumber {
    if succeeds and db.entries.row(number)?.line == id {
      result.newest_first.any(change => change.number == number)
    }
  }

  claim if succeeds {
    every i in 1..result.newest_first.size {
      result.newest_first[i - 1].number > result.newest_first[i].number
    }
  }

  line = access.line_to_read(db, id)
  numbers = db.entries.all_with_key(it => it.line, id).reversed().keys()
  LineHistory {
    line: DraftLine(db, id, line),
    may_revise: access.refusal(db, user.id, user.role, line.department) is none,
    newest_first: numbers.map(number => Change(db, number)),
  }
}
