// The rules that run after every change, whichever mutation made it. If one is broken, nothing is
// saved. Each `proved require` has `stet prove` show that no mutation can break that rule.
part of state

pub State is saved_state.Stored {
  keeps_members = true
  keeps_jobs = true
  staff_role = Role.clerk.rank()

  fn rules(before: State, after: State, edit tx: saved_state.Tx) {
    // A new table won't compile until it's listed here.
    State { names, town: _, sample_entries, departments, heads: _, lines, entries, packets } = after
    is_clerk = tx.role >= Role.clerk.rank()

    // The first clerk is named by the server as it starts, in a change that's made for her.
    is_only_new_account = names.all_changes(before.names, (id, old_name, _) => {
      id == tx.user_id and old_name is none
    })

    tx.guard_rule("only the clerk changes someone's name", is_clerk or is_only_new_account)

    kept_town = tx.keeps_rule(
      "only the clerk sets up the town, its departments and their heads",
      is_clerk or is_same_town(before, after),
    )
    proved require kept_town

    stays_marked = before.town is none or after.town?.is_sample == before.town?.is_sample
    kept_mark = tx.keeps_rule("a real town and the sample are never mixed up", stays_marked)
    proved require kept_mark

    // Moving it would free the names on real entries.
    ends_as_loaded = sample_entries == before.sample_entries or is_sample_load(before, after)
    kept_end =
      tx.keeps_rule("the sample's history ends where it did when it was loaded", ends_as_loaded)
    proved require kept_end

    // Every step names its department, so no staircase could be shown without it.
    departments_stay = departments.all_changes(before.departments, (_, _, left) => left is not none)
    kept_departments = tx.keeps_rule("a department is never removed", departments_stay)
    proved require kept_departments

    kept_lines = tx.keeps_rule(
      "only the clerk or its department's head changes a line, and it's never moved or removed",
      are_own_lines(before, after, tx),
    )
    proved require kept_lines

    sides_are_fixed = lines.all_changes(before.lines, (_, old_line, new_line) => {
      old_line is none or old_line?.side == new_line?.side
    })

    kept_sides = tx.keeps_rule("a line never changes sides", sides_are_fixed)
    proved require kept_sides

    entries_are_fixed = entries.all_old_rows(before.entries, _ => false)
    kept_entries = tx.keeps_rule("an entry is never changed or removed", entries_are_fixed)
    proved require kept_entries

    kept_own_entries = tx.keeps_rule(
      "only the clerk or a line's head makes an entry for it",
      are_own_entries(before, after, tx),
    )
    proved require kept_own_entries

    kept_signatures =
      tx.keeps_rule("an entry says who made it, and when", are_entries_signed(before, after, tx))
    proved require kept_signatures

    // These aren't in `Reason` and `Name`, since what an earlier release saved still has to open.
    has_reasons = entries.all_new_values(before.entries, it => it.reason, spelling.is_legible)
    tx.guard_rule("a new entry has a reason that can be read", has_reasons)
    if not tx.skips_proof {
      proved require has_reasons or is_sample_load(before, after)
    }

    tx.guard_rule("a new name can be read", all_new_names(before, after, spelling.is_legible))
    tx.guard_rule(
      "a new name has no direction controls",
      all_new_names(before, after, name => not bidi.has_controls(name)),
    )

    packets_are_fixed = packets.all_old_rows(before.packets, _ => false)
    kept_packets = tx.keeps_rule("an issued packet never changes", packets_are_fixed)
    proved require kept_packets

    kept_issuing = tx.keeps_rule(
      "only the clerk issues a packet, in her own name and with every entry so far",
      are_packets_in_order(before, after, tx),
    )
    proved require kept_issuing

    // The sample's packets are issued partway through its change, so issue_packet's claim covers
    // them.
    are_true_copies = packets.all_changes(before.packets, (_, _, new_packet) => {
      packet = new_packet else return true
      is_sample_load(before, after) or (packet.town == after.town and packet.is_copy_of(after))
    })

    kept_copies =
      tx.keeps_rule("a packet holds the draft as it stands, line by line", are_true_copies)
    proved require kept_copies

    // Every change keeps to what balance.stet, history.stet and authors.stet say.
    if not tx.skips_proof {
      proved require if before.is_balanced() { after.is_balanced() }
      proved require if before.is_one_history() { after.is_one_history() }
      proved require is_sample_load(before, after) or after.shares_no_new_name(before)
    }
  }

  // These are also tested on all the saved rows when a new release starts.
  fn invariants(before: State, after: State, edit checks: saved_state.Checks) {
    State { lines, entries, packets, .. } = after
    lines_add_up = entries.totals_match(
      before.entries,
      key: entry => entry.line,
      amount: entry => entry.now.units - entry.was.units,
      totals: lines,
      totals_before: before.lines,
      total: line => line.amount.units,
    )
    kept_lines_add_up = checks.keeps_rule("a line's figure is the sum of its entries", lines_add_up)
    proved require kept_lines_add_up

    renames_are_level = entries.all_changes(before.entries, (_, _, new_entry) => {
      entry = new_entry else return true
      entry.kind is not :renamed(_) or entry.now == entry.was
    })

    kept_renames = checks.keeps_rule("a rename moves no money", renames_are_level)
    proved require kept_renames

    // The proofs of `is_balanced` and `is_one_history` only cover this release's changes. The rest
    // guard the rows that any other saved.
    totals_follow_on = entries.all_changes(before.entries, (number, _, new_entry) => {
      entry = new_entry else return true
      Side.all.all(side => {
        moved: Usd = if side == entry.side { entry.change() } else { 0 }
        entry.total_after(side) == after.total_after(side, number - 1) + moved
      })
    })

    checks.guard_rule("each entry carries the running total forward", totals_follow_on)

    packets_match = packets.all_new_values(
      before.packets,
      packet => (packet.last_entry, packet.spending, packet.revenue),
      ((last_entry, spending, revenue)) => spending == after.total_after(:spending, last_entry)
        and revenue == after.total_after(:revenue, last_entry),
    )
    checks.guard_rule("a packet's total is the running total at its last entry", packets_match)

    checks.guard_rule(
      "a correction points to an earlier entry of the same line",
      do_corrections_point_back(before, after),
    )
    checks.guard_rule("a line is as its latest entry left it", are_lines_as_left(before, after))
  }
}

fn do_corrections_point_back(before: State, after: State) -> Bool {
  after.entries.all_changes(before.entries, (number, _, new_entry) => {
    entry = new_entry else return true
    :corrected(mistake) = entry.kind else return true
    mistake < number and after.entries.get(mistake)?.line == entry.line
  })
}

// `last_entry` is how a screen is known to be out of date, so it has to move with every entry.
fn are_lines_as_left(before: State, after: State) -> Bool {
  lines_match = after.lines.all_changes(before.lines, (id, _, new_line) => {
    line = new_line else return true
    entry = after.entries.get(line.last_entry) else return false
    (entry.line, entry.line_name, entry.now) == (id, line.name, line.amount)
  })

  lines_match and after.entries.all_changes(before.entries, (number, _, new_entry) => {
    entry = new_entry else return true
    after.lines.get(entry.line) is some(line)
      and number <= line.last_entry
      and entry.side == line.side
  })
}

fn is_same_town(before: State, after: State) -> Bool {
  after.town == before.town
    and after.departments.all_changes(before.departments, (_, _, _) => false)
    and after.heads.all_changes(before.heads, (_, _, _) => false)
}

fn are_own_lines(before: State, after: State, tx: saved_state.Tx) -> Bool {
  after.lines.all_changes(before.lines, (_, old_line, new_line) => {
    line = new_line else return false
    is_moved = old_line is some(previous) and previous.department != line.department
    not is_moved and before.lets_revise(tx.user_id, tx.role, line.department)
  })
}

fn are_own_entries(before: State, after: State, tx: saved_state.Tx) -> Bool {
  after.entries.all_new_values(
    before.entries,
    entry => entry.line,
    id => after.lines.get(id) is some(line)
      and before.lets_revise(tx.user_id, tx.role, line.department),
  )
}

fn are_entries_signed(before: State, after: State, tx: saved_state.Tx) -> Bool {
  after.entries.all_new_values(
    before.entries,
    entry => entry.signature,
    signature => is_sample_load(before, after) or is_genuine(signature, before, tx),
  )
}

fn all_new_names(before: State, after: State, is_fit: fn(Str) -> Bool) -> Bool {
  is_town_fit = match after.town {
    some(town) => town.name == before.town?.name or is_fit(town.name)
    none => true
  }

  is_town_fit
    and after.names.all_new_values(before.names, name => name, name => is_fit(name))
    and after.departments.all_new_values(before.departments, it => it.name, name => is_fit(name))
    and after.lines.all_new_values(before.lines, it => it.name, name => is_fit(name))
}

fn are_packets_in_order(before: State, after: State, tx: saved_state.Tx) -> Bool {
  after.packets.all_new_values(
    before.packets,
    packet => (packet.signature, packet.last_entry),
    ((signature, last_entry)) => {
      is_current = is_genuine(signature, before, tx) and last_entry == after.entries.size()
      tx.role >= Role.clerk.rank() and (is_current or is_sample_load(before, after))
    },
  )
}

// It has every line of the draft once, in order, each with its own name, figure, side and
// department.
pub fn Packet.is_copy_of(self, db: State) -> Bool {
  draft = db.lines.all().to_list()
  if @lines.size != draft.size { return false }
  for i, (id, line) in draft {
    printed = @lines[i]
    if (printed.id, printed.department, printed.amount) != (id, line.department, line.amount)
        or printed.name != line.name
        or printed.side != line.side
        or db.departments.get(line.department)?.name != printed.department_name {
      return false
    }
  }

  true
}

fn is_genuine(signature: Signature, before: State, tx: saved_state.Tx) -> Bool {
  signature.user_id == tx.user_id
    and signature.name == (before.names.get(tx.user_id) else "")
    and signature.at == tx.now
}

// Only the sample's history may have made-up names and dates.
fn is_sample_load(before: State, after: State) -> Bool {
  before.town is none and before.entries.size() == 0 and after.town?.is_sample == true
}

// The rules ask this of the State before a change, so nobody can appoint themselves along the way.
// It's kept apart from access.stet's table, so that one slip can't change both.
pub fn State.lets_revise(self, user_id: Str, rank: Int, department: DepartmentId) -> Bool {
  rank >= Role.clerk.rank()
    or (rank >= Role.head.rank() and (@heads.get(user_id) else []).has(department))
}
