// Today's draft, department by department.
import server/backend { User }
import ../share/money { Usd }
import ../share/totals { Side, Totals }
import ./access
import ./register { DraftLine }
import ./state { DepartmentId, LineId, State }
import ./town

pub data Subtotal { side: Side, amount: Usd }

pub data DraftDepartment {
  key id: DepartmentId,
  name: Text,
  heads: List<Text>,
  lines: List<DraftLine>,
  subtotals: List<Subtotal>,
  may_revise: Bool,
}

pub data Budget { departments: List<DraftDepartment>, totals: Totals }

export query today(user: User, db: State) -> Budget {
  claim succeeds and db.has_totals(result.totals)

  departments = db.departments.all().map(row => {
    id = row.key()
    own_lines = lines_of(db, id)
    DraftDepartment {
      id,
      name: row.value().name,
      heads: town.head_names(db, id),
      subtotals: subtotals_of(own_lines),
      lines: own_lines,
      may_revise: access.refusal(db, user.id, user.role, id) is none,
    }
  })

  Budget { departments, totals: db.totals() }
}

// There's one for each side on which the department has lines, so the two are never netted.
fn subtotals_of(lines: [DraftLine]) -> List<Subtotal> {
  Side.all.filter(side => lines.any(line => line.side == side)).map(side => Subtotal {
    side,
    amount: lines.filter(line => line.side == side).sum(line => Usd(line.figure.amount)),
  })
}

fn lines_of(db: State, department: DepartmentId) -> List<DraftLine> {
  // A department shows each of its own lines as it stands, and no others.
  claim every shown in result {
    db.lines.row(shown.id) is some(line)
      and line.department == department
      and (shown.name, shown.side, shown.figure.amount) == (line.name, line.side, line.amount)
  }

  claim every id: LineId {
    if db.lines.row(id)?.department == department { result.any(shown => shown.id == id) }
  }

  var found = List<DraftLine>()
  for row in db.lines.all() {
    line = row.value()
    if line.department == department { found.push(DraftLine(db, row.key(), line)) }
  }

  found
}
