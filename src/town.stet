// The town whose budget this is, its taxable value and its departments.
import calls { Edit }
import server/backend { Staff, User }
import ../share/tax_rate { TaxableValue }
import ./account
import ./new_text
import ./spelling
import ./state { DepartmentId, Name, State, Town, Year }

pub data Details { name: Name, budget_year: Year }

// `taxable_value` is as the clerk's form shows it, so it's blank if there's none.
pub data About { details: Details, is_sample: Bool, taxable_value: Text }

pub data Department { key id: DepartmentId, name: Name, heads: List<Text> }

fn Details.new(town: Town) -> Details { Details { name: town.name, budget_year: town.budget_year } }

// It's none until the clerk has set the register up.
export query about(_user: User, db: State) -> About? {
  town = try db.town
  About {
    details: Details(town),
    is_sample: town.is_sample,
    taxable_value: as_typed(town.taxable_value),
  }
}

export mutation set_up(_clerk: Staff, edit db: State, name: Name, budget_year: Year) {
  if db.town is not none { fail calls.invalid("The register has already been set up.") }
  new_text.check_name(name)
  db.town = Town { name, budget_year }
}

export mutation change(_clerk: Staff, edit db: State, details: Edit<Details>) -> Details {
  town = saved_town(db)
  changed = details.over(Details(town))
  if changed.name != town.name { new_text.check_name(changed.name) }
  db.town = Town { ..town, name: changed.name, budget_year: changed.budget_year }
  changed
}

// Leaving it blank clears it.
export mutation set_taxable_value(_clerk: Staff, edit db: State, typed: Edit<Text>) -> Text {
  // It moves no money, so it makes no step.
  claim identical(db.lines, (old db).lines) and identical(db.entries, (old db).entries)

  town = saved_town(db)
  text = typed.over(as_typed(town.taxable_value))
  taxable_value = tax_rate.read_value(text)
  if taxable_value is none and not text.is_blank() {
    fail calls.invalid("Enter whole dollars, from $1 to $999,999,999,999.")
  }

  db.town = Town { ..town, taxable_value }
  as_typed(taxable_value)
}

fn as_typed(value: TaxableValue?) -> Text { value.map(tax_rate.value_text) else "" }

pub fn saved_town(db: State) -> Town {
  db.town else fail calls.invalid("The register hasn't been set up yet.")
}

// ## Departments

// They're in the order that the clerk added them, which is their order in a packet too.
export query departments(_user: User, db: State) -> List<Department> {
  db.departments.all().map(row => Department {
    id: row.key(),
    name: row.value().name,
    heads: head_names(db, row.key()),
  })
}

pub fn head_names(db: State, id: DepartmentId) -> List<Text> {
  var names = List<Text>()
  for row in db.heads.all() {
    if row.value().has(id) { names.push(account.name_of(db, row.key())) }
  }

  names
}

pub fn saved_department(db: State, id: DepartmentId) -> state.Department {
  db.departments.get(id) else fail calls.not_found("There's no such department.")
}

export mutation add_department(_clerk: Staff, edit db: State, name: Name) -> DepartmentId {
  _ = saved_town(db)
  new_text.check_name(name)
  id = db.departments.size() + 1
  check_name_is_free(db, id, name)
  db.departments.insert(id, state.Department { name })
  id
}

export mutation rename_department(
  _clerk: Staff,
  edit db: State,
  id: DepartmentId,
  name: Edit<Name>,
) -> Name {
  old_name = saved_department(db, id).name
  new_name = name.over(old_name)
  if new_name == old_name { return new_name }
  new_text.check_name(new_name)
  check_name_is_free(db, id, new_name)
  db.departments.put(id, state.Department { name: new_name })
  new_name
}

fn check_name_is_free(db: State, id: DepartmentId, name: Str) {
  for row in db.departments.all() {
    if row.key() != id and spelling.key(row.value().name) == spelling.key(name) {
      fail calls.invalid("There's already a department with that name.", field: "name")
    }
  }
}
