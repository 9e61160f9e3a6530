// What someone asks of the server, in any town, without going through the page.
import calls { Edit, Seen }
import time
import server/scenarios { TestClient }
import ../../share/money { Amount }
import ../budget
import ../lines { Figure }
import ../packets { Standing }
import ../people { id_of, Profile }
import ../state { DepartmentId, LineId, PacketNumber }
import ../town

pub fn figure_of(reader: TestClient, id: LineId) -> Figure {
  all_lines = reader.send(Server.budget.today()).departments.flat_map(it => it.lines)
  (all_lines.first_where(it => it.id == id) else panic("there's no such line")).figure
}

// Revises a line from an up-to-date screen.
pub fn revise(author: TestClient, id: LineId, amount: Amount, reason: Str = "A new quote") {
  author.send(Server.lines.revise(Seen.of(figure_of(author, id)), amount, reason))
}

// Renames a line from an up-to-date screen.
pub fn rename(author: TestClient, id: LineId, name: Str) {
  author.send(Server.lines.rename(Seen.of(figure_of(author, id)), name, "Clearer"))
}

pub fn rename_department(clerk: TestClient, id: DepartmentId, was: Str, name: Str) {
  _ = clerk.send(Server.town.rename_department(id, Edit.of(was, name)))
}

pub fn taxable_value(reader: TestClient) -> Text {
  copy (reader.send(Server.town.about()) else panic("there's no town")).taxable_value
}

// Gives the taxable value from an up-to-date screen.
pub fn give_value(clerk: TestClient, typed: Str) {
  _ = clerk.send(Server.town.set_taxable_value(Edit.of(taxable_value(clerk), typed)))
}

// `who` is the first part of their address, which stays the same.
pub fn profile_of(clerk: TestClient, who: Str) -> Profile {
  id = id_of(clerk, who)
  copy (clerk.send(Server.people.list()).first_where(it => it.id == id) else never).profile
}

pub fn set_name(clerk: TestClient, who: Str, name: Str) {
  was = profile_of(clerk, who)
  _ = clerk.send(Server.people.change(id_of(clerk, who), Edit.of(was, Profile { ..was, name })))
}

// A scene starts on Monday, March 1.
pub fn march(day: Int) -> time.Date { time.Date.of(2027, 3, day) else panic("that isn't a date") }

pub fn standing_of(clerk: TestClient) -> Seen<Standing> {
  Seen.of(clerk.send(Server.packets.shelf()).standing)
}

pub fn issue_for(clerk: TestClient, day: Int) -> PacketNumber {
  clerk.send(Server.packets.issue(standing_of(clerk), march(day)))
}
