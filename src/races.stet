// What happens when two people press at once. The store makes changes one at a time, so one of them
// comes second. Nothing calls these functions, which are here to be proved.
import calls { Seen }
import time
import server/backend { Staff, Tx }
import ../share/money { Amount }
import ./lines { Figure }
import ./packets { Standing }
import ./state { EntryNumber, Name, Note, Reason, State }

pub data Issuing { clerk: Staff, meeting: time.Date, note: Note }

// Two presses from screens that show the same register never issue two packets, whoever makes them
// and whatever they typed.
pub fn issues_twice(
  edit db: State,
  seen: Seen<Standing>,
  first: Issuing,
  edit first_tx: Tx,
  second: Issuing,
  edit second_tx: Tx,
) -> Bool fails nothing {
  claim not result

  issue(edit db, edit first_tx, seen, first) catch _ { return false }
  issue(edit db, edit second_tx, seen, second) catch _ { return false }
  true
}

fn issue(edit db: State, edit tx: Tx, seen: Seen<Standing>, issuing: Issuing) {
  _ = packets.issue(issuing.clerk, edit db, edit tx, seen, issuing.meeting, issuing.note)
}

pub type Saving = revise(Amount, Reason, corrects: EntryNumber?) | rename(Name, Reason)

// Two saves from screens that show the same line are never both accepted, even if the first leaves
// its amount alone.
pub fn saves_twice(
  edit db: State,
  seen: Seen<Figure>,
  first: Saving,
  edit first_tx: Tx,
  second: Saving,
  edit second_tx: Tx,
) -> Bool fails nothing {
  claim if (old db).is_one_history() { not result }

  save(edit db, edit first_tx, seen, first) catch _ { return false }
  save(edit db, edit second_tx, seen, second) catch _ { return false }
  true
}

fn save(edit db: State, edit tx: Tx, seen: Seen<Figure>, saving: Saving) {
  match saving {
    :revise(amount, reason, corrects) =>
      lines.revise(edit db, edit tx, seen, amount, reason, corrects)
    :rename(name, reason) => lines.rename(edit db, edit tx, seen, name, reason)
  }
}
