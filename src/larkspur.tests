// A tiny town for scenes, whose figures are easy to add up by hand.
import calls { Edit, Seen }
import server/scenarios { TestClient }
import ../share/money { Amount }
import ./account { signed_in }
import ./budget
import ./lines { Figure }
import ./main { play_in_town }
import ./people { id_of, invited, Profile }
import ./state { DepartmentId, LineId }
import ./town

pub const roads = 1
pub const library = 2

pub const salt = 1    // Roads, $10,000.00
pub const paving = 2  // Roads, $50,000.00
pub const books = 3   // Library, $4,000.50

// Hal heads Roads, Ida heads the Library, and Cora is on the council.
pub data Cast { clerk: TestClient, hal: TestClient, ida: TestClient, cora: TestClient }

// Runs a scene in a draft whose three lines come to $64,000.50.
pub fn play_in_larkspur(scene: fn(Cast)) {
  play_in_town(() => {
    clerk = signed_in("clerk")
    for name in ["Roads", "Library"] { _ = clerk.send(Server.town.add_department(name)) }
    (hal, ida) = (invited("Hal", :head, [roads]).0, invited("Ida", :head, [library]).0)
    _ = hal.send(Server.lines.add(roads, "Salt", 10_000, "As last year"))
    _ = hal.send(Server.lines.add(roads, "Paving", 50_000, "Mill Road"))
    _ = ida.send(Server.lines.add(library, "Books", 4_000.50, "As last year"))
    scene(Cast { clerk, hal, ida, cora: invited("Cora").0 })
  })
}

pub fn figure_of(reader: TestClient, id: LineId) -> Figure {
  all_lines = reader.send(Server.budget.today()).departments.flat_map(it => it.lines)
  (all_lines.first_where(it => it.id == id) else panic("there's no such line")).figure
}

// Revises a line from an up-to-date screen.
pub fn revise(author: TestClient, id: LineId, amount: Amount, reason: Str = "A new quote") {
  author.send(Server.lines.revise(Seen.of(figure_of(author, id)), amount, reason))
}

// Renames a line from an up-to-date screen.
pub fn rename(author: TestClient, id: LineId, name: Str) {
  author.send(Server.lines.rename(Seen.of(figure_of(author, id)), name, "Clearer"))
}

pub fn rename_department(clerk: TestClient, id: DepartmentId, was: Str, name: Str) {
  _ = clerk.send(Server.town.rename_department(id, Edit.of(was, name)))
}

pub fn taxable_value(reader: TestClient) -> Text {
  copy (reader.send(Server.town.about()) else panic("there's no town")).taxable_value
}

// Gives the taxable value from an up-to-date screen.
pub fn give_value(clerk: TestClient, typed: Str) {
  _ = clerk.send(Server.town.set_taxable_value(Edit.of(taxable_value(clerk), typed)))
}

// `who` is the first part of their address, which stays the same.
pub fn profile_of(clerk: TestClient, who: Str) -> Profile {
  id = id_of(clerk, who)
  copy (clerk.send(Server.people.list()).first_where(it => it.id == id) else never).profile
}

pub fn set_name(clerk: TestClient, who: Str, name: Str) {
  was = profile_of(clerk, who)
  _ = clerk.send(Server.people.change(id_of(clerk, who), Edit.of(was, Profile { ..was, name })))
}
