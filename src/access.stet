// Who may change what. Everyone who is signed in may read the whole budget, and an export that's
// only for the clerk takes `Staff`. That leaves the lines, which are decided here.
import calls
import server/backend { Tx }
import ./roles { Role }
import ./state { DepartmentId, Line, LineId, State }
import ./town

// Returns why this person may not change a department's lines, or none if they may. The page's
// buttons go by this too, so it offers only what the server would allow.
pub fn refusal(db: State, user_id: Str, rank: Int, department: DepartmentId) -> Str? {
  claim if rank < Role.head.rank() { result is not none }

  is_theirs = (db.heads.get(user_id) else []).has(department)
  who_may_revise(roles.with_rank(rank), is_theirs)
}

table who_may_revise(role: Role, is_theirs: Bool) -> Str? {
  :clerk   | _     => none
  :head    | true  => none
  :head    | false => "You can only change the lines of a department that you head."
  :council | _     => "Council members can read the budget, but can't change it."
}

pub fn check_may_revise(db: State, tx: Tx, department: DepartmentId) {
  if refusal(db, tx.user_id, tx.role, department) is some(reason) { fail calls.forbidden(reason) }
  _ = town.saved_department(db, department)
}

pub fn line_to_read(db: State, id: LineId) -> Line {
  db.lines.get(id) else fail calls.not_found("There's no such line in the budget.")
}

pub fn line_to_revise(db: State, tx: Tx, id: LineId) -> Line {
  line = line_to_read(db, id)
  check_may_revise(db, tx, line.department)
  line
}
