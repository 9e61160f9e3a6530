// Today's draft, department by department.
import server/backend { User }
import ../share/money { Usd }
import ./access
import ./lines { Figure }
import ./state { DepartmentId, LineId, State }
import ./town

pub data DraftLine { key id: LineId, name: Text, figure: Figure }

pub data DraftDepartment {
  key id: DepartmentId,
  name: Text,
  heads: List<Text>,
  lines: List<DraftLine>,
  total: Usd,
  may_revise: Bool,
}

pub data Budget { departments: List<DraftDepartment>, total: Usd }

export query today(user: User, db: State) -> Budget {
  departments = db.departments.all().map(row => {
    id = row.key()
    own_lines = lines_of(db, id)
    DraftDepartment {
      id,
      name: row.value().name,
      heads: town.head_names(db, id),
      total: own_lines.sum(line => Usd(line.figure.amount)),
      lines: own_lines,
      may_revise: access.refusal(db, user.id, user.role, id) is none,
    }
  })

  Budget { departments, total: db.total() }
}

fn lines_of(db: State, department: DepartmentId) -> List<DraftLine> {
  var found = List<DraftLine>()
  for row in db.lines.all() {
    (id, line) = (row.key(), row.value())
    if line.department != department { continue }
    found.push(DraftLine { id, name: line.name, figure: Figure(id, line) })
  }

  found
}
