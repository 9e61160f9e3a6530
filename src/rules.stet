// The rules that run after every change, whichever mutation made it. If one is broken, nothing is
// saved. Each `proved require` has `stet prove` show that no mutation can break that rule.
part of state

pub State is saved_state.Stored {
  keeps_members = true
  keeps_jobs = true
  staff_role = Role.clerk.rank()

  fn rules(before: State, after: State, edit tx: saved_state.Tx) {
    // A new table won't compile until it's listed here.
    State { names, town, departments, heads } = after
    is_clerk = tx.role >= Role.clerk.rank()

    // The first clerk is named by the server as it starts, in a change that's made for her.
    is_only_new_account = names.all_changes(before.names, (id, old_name, _) => {
      id == tx.user_id and old_name is none
    })

    tx.guard_rule("only the clerk changes someone's name", is_clerk or is_only_new_account)

    is_town_unchanged = town == before.town
      and departments.all_changes(before.departments, (_, _, _) => false)
      and heads.all_changes(before.heads, (_, _, _) => false)
    kept_town = tx.keeps_rule(
      "only the clerk sets up the town, its departments and their heads",
      is_clerk or is_town_unchanged,
    )
    proved require kept_town
  }
}
