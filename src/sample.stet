// Fills an empty register with the sample town, through the same ledger as any real entry.
import calls
import time
import server/backend { Staff, Tx }
import server/members
import ../share/money { Amount }
import ./roles { Role }
import ./state {
  database, Department, DepartmentId, Line, Name, Reason, Revision, Signature, State, Town,
}
import ./town
import ./wrenfield { Event, Item, Office }

export mutation load(clerk: Staff, edit db: State, edit tx: Tx) {
  if db.town is not none or db.lines.size() > 0 or db.entries.size() > 0 {
    fail calls.invalid("The sample town can only go into a register that hasn't been set up.")
  }

  first_monday = time.date(tx.now - 840h).monday()
  db.town = Town {
    name: "Wrenfield",
    budget_year: first_monday.year + 1,
    is_sample: true,
    taxable_value: wrenfield.taxable_value,
  }

  for office in Office.all {
    db.departments.put(department_of(office), Department { name: office.title })
    head = add_person(clerk, edit db, edit tx, office.head, :head)
    db.heads.put(head, [department_of(office)])
  }

  for name in wrenfield.council { _ = add_person(clerk, edit db, edit tx, name, :council) }

  write_history(edit db, tx.user_id, first_monday.start_of_day() + 15h)  // morning in America
  db.sample_entries = db.entries.size()
}

fn write_history(edit db: State, user_id: Str, start: Moment) {
  spec was_balanced = (old db).is_balanced()
  spec was_one_history = (old db).is_one_history()
  claim if succeeds and was_balanced { db.is_balanced() }
  claim if succeeds and was_one_history { db.is_one_history() }

  for item in Item.all {
    invariant if was_balanced { db.is_balanced() }
    invariant if was_one_history { db.is_one_history() }

    opening =
      Event.add(item.office, item.title, item.amount, "Our first request for the year.", item.side)
    act_out(edit db, user_id, opening, start + 7m * Int(item))
  }

  for i, (day, event) in wrenfield.events {
    invariant if was_balanced { db.is_balanced() }
    invariant if was_one_history { db.is_one_history() }

    act_out(edit db, user_id, event, start + 24h * day + 17m * i)
  }
}

fn department_of(office: Office) -> DepartmentId { Int(office) + 1 }

// They have no password, and their address can't get mail. Where the server prints mail
// instead, the clerk can resend a link and try the app as one of them.
fn add_person(clerk: Staff, edit db: State, edit tx: Tx, name: Name, role: Role) -> Text {
  email = "{name.cut(' ').0.lower_ascii()}@wrenfield.example"
  member = members.add_account(edit tx, email, members.no_password(), database)
  members.set_role(edit tx, member.id, role.rank(), members.as_staff(clerk), database)
  db.names.put(member.id, db.first_free_name(member.id, name))
  copy member.id
}

// Each signature has a made-up name and time, but the id of the clerk who loaded it.
fn act_out(edit db: State, user_id: Str, event: Event, at: Moment) {
  claim if succeeds and (old db).is_balanced() { db.is_balanced() }
  claim if succeeds and (old db).is_one_history() { db.is_one_history() }

  by_clerk = Signature { user_id, name: wrenfield.clerk, at }
  match event {
    :revise(item, amount, reason) => {
      by_head = Signature { ..by_clerk, name: item.office.head }
      db.record(revision(db, item, amount, reason), by_head)
    }
    :correct(item, amount, reason) => {
      correction = revision(db, item, amount, reason)
      mistake = db.lines.get(correction.line)?.last_entry else panic("each item is a line")
      db.record(Revision { ..correction, kind: :corrected(mistake) }, by_clerk)
    }
    :add(office, name, amount, reason, side) => {
      (line, department) = (db.next_line(), department_of(office))
      db.record(
        Revision { line, department, side, name, amount, kind: :added, reason },
        Signature { ..by_clerk, name: office.head },
      )
    }
    :issue(note) => {
      _ = db.issue_packet(town.saved_town(db), time.date(at + 96h), note, by_clerk)
    }
  }
}

fn revision(db: State, item: Item, amount: Amount, reason: Reason) -> Revision {
  line = Int(item) + 1
  Line { department, side, name, .. } = db.lines.get(line) else panic("each item is a line")
  Revision { line, department, side, name, amount, kind: :revised, reason }
}
