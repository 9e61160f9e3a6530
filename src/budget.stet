// Today's draft, department by department.
import server/backend { User }
import ../share/money { Usd }
import ./access
import ./register { DraftLine }
import ./state { DepartmentId, LineId, State }
import ./town

pub data DraftDepartment {
  key id: DepartmentId,
  name: Text,
  heads: List<Text>,
  lines: List<DraftLine>,
  total: Usd,
  may_revise: Bool,
}

pub data Budget { departments: List<DraftDepartment>, total: Usd }

export query today(user: User, db: State) -> Budget {
  departments = db.departments.all().map(row => {
    id = row.key()
    own_lines = lines_of(db, id)
    DraftDepartment {
      id,
      name: row.value().name,
      heads: town.head_names(db, id),
      total: own_lines.sum(line => Usd(line.figure.amount)),
      lines: own_lines,
      may_revise: access.refusal(db, user.id, user.role, id) is none,
    }
  })

  Budget { departments, total: db.totals().spending }
}

fn lines_of(db: State, department: DepartmentId) -> List<DraftLine> {
  // A department shows each of its own lines as it stands, and no others.
  claim every shown in result {
    db.lines.row(shown.id) is some(line)
      and line.department == department
      and (shown.name, shown.side, shown.figure.amount) == (line.name, line.side, line.amount)
  }

  claim every id: LineId {
    if db.lines.row(id)?.department == department { result.any(shown => shown.id == id) }
  }

  var found = List<DraftLine>()
  for row in db.lines.all() {
    line = row.value()
    if line.department == department { found.push(DraftLine(db, row.key(), line)) }
  }

  found
}
