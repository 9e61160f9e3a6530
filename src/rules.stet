// The rules that run after every change, whichever mutation made it. If one is broken, nothing is
// saved. Each `proved require` has `stet prove` show that no mutation can break that rule.
part of state

pub State is saved_state.Stored {
  keeps_members = true
  keeps_jobs = true
  staff_role = Role.clerk.rank()

  fn rules(before: State, after: State, edit tx: saved_state.Tx) {
    // A new table won't compile until it's listed here.
    State { names, town, departments, heads, lines, entries, packets } = after
    is_clerk = tx.role >= Role.clerk.rank()

    // The first clerk is named by the server as it starts, in a change that's made for her.
    is_only_new_account = names.all_changes(before.names, (id, old_name, _) => {
      id == tx.user_id and old_name is none
    })

    tx.guard_rule("only the clerk changes someone's name", is_clerk or is_only_new_account)

    is_town_unchanged = town == before.town
      and departments.all_changes(before.departments, (_, _, _) => false)
      and heads.all_changes(before.heads, (_, _, _) => false)
    kept_town = tx.keeps_rule(
      "only the clerk sets up the town, its departments and their heads",
      is_clerk or is_town_unchanged,
    )
    proved require kept_town

    only_own_lines = lines.all_changes(before.lines, (_, old_line, new_line) => {
      line = new_line else return false
      is_moved = old_line is some(previous) and previous.department != line.department
      not is_moved and before.lets_revise(tx.user_id, tx.role, line.department)
    })

    kept_lines = tx.keeps_rule(
      "only the clerk or its department's head changes a line, and it's never moved or removed",
      only_own_lines,
    )
    proved require kept_lines

    entries_are_fixed = entries.all_old_rows(before.entries, _ => false)
    kept_entries = tx.keeps_rule("an entry is never changed or removed", entries_are_fixed)
    proved require kept_entries

    only_own_entries = entries.all_new_values(
      before.entries,
      entry => entry.line,
      id => lines.get(id) is some(line)
        and before.lets_revise(tx.user_id, tx.role, line.department),
    )
    kept_own_entries =
      tx.keeps_rule("only the clerk or a line's head makes an entry for it", only_own_entries)
    proved require kept_own_entries

    stays_marked = before.town is none or town?.is_sample == before.town?.is_sample
    kept_mark = tx.keeps_rule("a real town and the sample are never mixed up", stays_marked)
    proved require kept_mark

    // Only the sample's history may have made-up names and dates.
    is_sample_load = before.town is none and before.entries.size() == 0 and town?.is_sample == true
    true_signature = Signature {
      user_id: tx.user_id,
      name: before.names.get(tx.user_id) else "",
      at: tx.now,
    }

    are_signed = entries.all_new_values(
      before.entries,
      it => it.signature,
      it => is_sample_load or it == true_signature,
    )
    kept_signatures = tx.keeps_rule("an entry says who made it, and when", are_signed)
    proved require kept_signatures

    packets_are_fixed = packets.all_old_rows(before.packets, _ => false)
    kept_packets = tx.keeps_rule("an issued packet never changes", packets_are_fixed)
    proved require kept_packets

    are_issued_by_clerk = packets.all_new_values(
      before.packets,
      packet => (packet.signature, packet.last_entry),
      issue => is_clerk and (is_sample_load or issue == (true_signature, entries.size())),
    )
    kept_issuing = tx.keeps_rule(
      "only the clerk issues a packet, in her own name and with every entry so far",
      are_issued_by_clerk,
    )
    proved require kept_issuing

    // Every change leaves the register balanced, as balance.stet defines that.
    if not tx.skips_proof {
      proved require if before.is_balanced() { after.is_balanced() }
    }
  }

  // These are also tested on all the saved rows when a new release starts.
  fn invariants(before: State, after: State, edit checks: saved_state.Checks) {
    State { lines, entries, packets, .. } = after
    lines_add_up = entries.totals_match(
      before.entries,
      key: entry => entry.line,
      amount: entry => entry.now.units - entry.was.units,
      totals: lines,
      totals_before: before.lines,
      total: line => line.amount.units,
    )
    kept_lines_add_up = checks.keeps_rule("a line's figure is the sum of its entries", lines_add_up)
    proved require kept_lines_add_up

    // The proof that the register balances only covers this release's changes. These two guard the
    // rows that any other saved.
    totals_follow_on = entries.all_changes(before.entries, (number, _, new_entry) => {
      entry = new_entry else return true
      entry.total_after == after.total_after(number - 1) + entry.change()
    })

    checks.guard_rule("each entry carries the running total forward", totals_follow_on)

    packets_match = packets.all_new_values(
      before.packets,
      packet => (packet.last_entry, packet.total),
      ((last_entry, total)) => total == after.total_after(last_entry),
    )
    checks.guard_rule("a packet's total is the running total at its last entry", packets_match)
  }
}

// The rules ask this of the State before a change, so nobody can appoint themselves along the way.
// It's kept apart from access.stet's table, so that one slip can't change both.
fn State.lets_revise(self, user_id: Str, rank: Int, department: DepartmentId) -> Bool {
  rank >= Role.clerk.rank()
    or (rank >= Role.head.rank() and (@heads.get(user_id) else []).has(department))
}
