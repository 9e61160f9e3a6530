// Reading the register's entries, all together or for one line.
import fields
import server/backend { User }
import ../share/money { Usd }
import ./access
import ./lines { Figure }
import ./state { Entry, EntryNumber, LineId, State }

pub type Kind = added | revised | corrected(entry: EntryNumber) | renamed(old_name: Text)

// An entry as the page shows it. `corrected_by` is the latest entry that corrects this one.
pub data Change {
  key number: EntryNumber,
  line: LineId,
  line_name: Text,
  department: Text,
  kind: Kind,
  was: Usd,
  now: Usd,
  difference: Usd,
  total_after: Usd,
  reason: Text,
  author: Text,
  at: Moment,
  corrected_by: EntryNumber?,
}

pub Change is fields.Fields

pub fn Change.new(db: State, number: EntryNumber) -> Change {
  claim result.number == number
  claim db.entries.row(number) is some(saved)
    and result.was.units == saved.was.units
    and result.now.units == saved.now.units
    and result.difference.units == saved.now.units - saved.was.units

  entry = db.entries.get(number) else panic("entries are numbered in order")
  Change {
    number,
    line: entry.line,
    line_name: entry.line_name,
    department: db.department_name(line_of(db, entry).department),
    kind: match entry.kind {
      :added => :added
      :revised => :revised
      :corrected(mistake) => :corrected(mistake)
      :renamed(old_name) => :renamed(old_name)
    },
    was: entry.was,
    now: entry.now,
    difference: entry.change(),
    total_after: entry.total_after,
    reason: entry.reason,
    author: entry.signature.name,
    at: entry.signature.at,
    corrected_by: db.entries.all_with_key(it => it.corrects, number).keys().last(),
  }
}

fn line_of(db: State, entry: Entry) -> state.Line {
  db.lines.get(entry.line) else panic("a line is never removed")
}

export query newest_first(_user: User, db: State) -> List<Change> {
  db.entries.all().reversed().keys().map(number => Change(db, number))
}

// A line as it stands, with the entry that made it so.
pub data DraftLine { key id: LineId, name: Text, figure: Figure, latest: Change }

pub fn DraftLine.new(db: State, id: LineId, line: state.Line) -> DraftLine {
  DraftLine { id, name: line.name, figure: Figure(id, line), latest: Change(db, line.last_entry) }
}

pub data LineHistory { line: DraftLine, may_revise: Bool, newest_first: List<Change> }

export query for_line(user: User, db: State, id: LineId) -> LineHistory {
  line = access.line_to_read(db, id)
  numbers = db.entries.all_with_key(it => it.line, id).reversed().keys()
  LineHistory {
    line: DraftLine(db, id, line),
    may_revise: access.refusal(db, user.id, user.role, line.department) is none,
    newest_first: numbers.map(number => Change(db, number)),
  }
}
