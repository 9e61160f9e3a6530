// What the server saves. Rows are held in memory, and each change is synced to a log on disk before
// the reply is sent. rules.stet has what every change has to obey.
part rules

import server/members
import server/saved_state
import server/store
import ./roles { Role }

// A form shows the message that follows each `where`.
pub type Name = Text
  where not it.is_blank() and it.char_count() <= 80, "Enter a name of up to 80 characters."

pub type Year = Int where 2_000 <= it <= 2_200, "Enter a year, such as 2028."

pub data Town { name: Name, budget_year: Year, is_sample: Bool = false }

// Departments are numbered from 1, and are never removed.
pub type DepartmentId = Int

pub data Department { name: Name }

pub type State {
  // By user id. Show these to others, and not email addresses.
  pub names: store.Table<Text, Name> = store.Table(),
  pub town: Town? = none,  // It's none until the clerk has set the register up.
  pub departments: store.Table<DepartmentId, Department> = store.Table(),

  // The departments that each head is in charge of, by user id.
  pub heads: store.Table<Text, List<DepartmentId>> = store.Table(),
}

pub State is store.Tables

pub const database = saved_state.Database<State>.new()

// Users sign in with an email address that they've shown is theirs. Their session is in a cookie.
pub const store_options: saved_state.Options = saved_state.Options {
  members: members.Options {
    token_transport: :cookie,
    names: :confirmed_emails,
    top_role: Role.clerk.rank(),  // so that a clerk who leaves can be removed by the next one
  },
}
