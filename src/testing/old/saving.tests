// What it takes to save data as an earlier release did. `S` is that release's tables.
import server/members
import server/rules
import server/saved_state { Database, Stored, Tx }
import ../../roles { Role }
import ../../state

// Opens the data folder with those tables, and fills them in one change.
pub fn save<S: Stored>(fill: fn(edit S, edit Tx)) {
  database = Database<S>.new()
  with saved_state.Store = database.open(state.store_options) {
    database.change(rules.no_caller(), (db, tx) => fill(edit db, edit tx))
  }
}

// Returns the id of a new account, which has no password until a scene lets them in.
pub fn add_account<S: Stored>(edit tx: Tx, who: Str, role: Role) -> Text {
  database = Database<S>.new()
  member = members.add_account(edit tx, "{who}@example.com", members.no_password(), database)
  members.set_role(edit tx, member.id, role.rank(), members.allowed_by_app(), database)
  copy member.id
}
