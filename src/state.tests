// These tests break each rule on purpose. The mutations never do, so nothing else would notice if a
// rule were weakened or removed.

fn sample_state() -> State {
  var sample = State { town: Town { name: "Larkspur", budget_year: 2028 } }
  sample.names.put("hal", "Hal")
  sample
}

// Returns the name of the rule that refuses this edit, if one does.
fn broken_rule(user_id: Str, role: Role, make_edit: fn(edit State)) -> Text? {
  before = sample_state()
  var after = copy before, tx = saved_state.fake_tx(user_id, Moment.epoch(), role.rank())
  make_edit(edit after)
  saved_state.run_rules(before, after, edit tx)
  tx.broken_rule.map(error => "{error.text()}")
}

test "only the clerk changes someone's name" {
  expect broken_rule("clerk", :clerk, db => db.names.put("hal", "Harold")) is none
  expect broken_rule(each("hal", "cy"), :head, db => db.names.put("hal", "The mayor"))
    == "only the clerk changes someone's name"
}

test "only the clerk sets up the town, its departments and their heads" {
  (role, rule) = (
    each(Role.council, Role.head),
    "only the clerk sets up the town, its departments and their heads",
  )
  expect broken_rule("hal", role, db => { db.town = none }) == rule
  expect broken_rule("hal", role, db => db.departments.put(3, Department { name: "Zoo" })) == rule
  expect broken_rule("hal", role, db => db.heads.put("hal", [1, 2])) == rule
  expect broken_rule("clerk", :clerk, db => db.heads.put("hal", [1, 2])) is none
}
