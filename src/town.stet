// The town whose budget this is.
import calls
import server/backend { Staff, User }
import ./state { Name, State, Town, Year }

pub data About { name: Text, budget_year: Int, is_sample: Bool }

// It's none until the clerk has set the register up.
export query about(_user: User, db: State) -> About? {
  Town { name, budget_year, is_sample } = try db.town
  About { name, budget_year, is_sample }
}

export mutation set_up(_clerk: Staff, edit db: State, name: Name, budget_year: Year) {
  if db.town is not none { fail calls.invalid("The register has already been set up.") }
  db.town = Town { name, budget_year }
}
