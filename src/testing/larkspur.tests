// Larkspur, a tiny town for scenes, whose figures are easy to add up by hand. Its year is 2028.
import test_tabs { BrowserTab }
import server/scenarios { TestClient, wait }
import ../account { signed_in }
import ../lines
import ../main { play }
import ../people { invited }
import ../state { PacketNumber }
import ../town
import ./acts { issue_for, revise }

// Hal heads Roads, Ida heads the Library, and Cora is on the council.
pub data Cast { clerk: TestClient, hal: TestClient, ida: TestClient, cora: TestClient }

pub const roads = 1
pub const library = 2

// What the draft holds as a scene begins. Each line has had one entry, with the line's own number.
pub type Opening =
  | no_lines
  | salt_only      // $10,000
  | spending_only  // Salt, Paving and Books, which come to $64,000.50
  | both_sides     // Salt, Late fees, Books and State road aid, which leave $10,749.50 to raise

// A line has the same number in each opening that has it. Paving and Late fees are never together.
pub const salt = 1
pub const paving = 2
pub const fees = 2
pub const books = 3
pub const aid = 4

fn add_lines(cast: Cast, opening: Opening) {
  if opening is :no_lines { return }
  (hal, ida, usual) = (copy cast.hal, copy cast.ida, "As last year")
  expect hal.send(Server.lines.add(roads, "Salt", 10_000, usual)) == salt
  match opening {
    :no_lines | :salt_only => {}
    :spending_only => {
      expect hal.send(Server.lines.add(roads, "Paving", 50_000, "Mill Road")) == paving
      expect ida.send(Server.lines.add(library, "Books", 4_000.50, usual)) == books
    }
    :both_sides => {
      // They're added in an order that isn't the printout's.
      expect ida.send(Server.lines.add(library, "Late fees", 250.50, usual, :revenue)) == fees
      expect ida.send(Server.lines.add(library, "Books", 5_000, usual)) == books
      expect hal.send(Server.lines.add(roads, "State road aid", 4_000, usual, :revenue)) == aid
    }
  }
}

// ## Starting a scene

// The clerk has opened the register, and there's nothing and nobody else in it.
pub fn play_in_new_town(scene: fn()) {
  play(() => {
    signed_in("clerk").send(Server.town.set_up("Larkspur", 2028))
    scene()
  })
}

// It has its two departments, its people and its first lines, but no packet.
pub fn play_in_larkspur(opening: Opening, scene: fn(Cast)) {
  play_in_new_town(() => {
    clerk = signed_in("clerk")
    for name in ["Roads", "Library"] { _ = clerk.send(Server.town.add_department(name)) }
    (hal, ida) = (invited("Hal", :head, [roads]).0, invited("Ida", :head, [library]).0)
    cast = Cast { clerk, hal, ida, cora: invited("Cora").0 }
    add_lines(cast, opening)
    scene(cast)
  })
}

// The same, once the clerk has issued Tangerine, which is packet 1.
pub fn play_after_tangerine(opening: Opening, scene: fn(Cast)) {
  play_in_larkspur(opening, cast => {
    _ = issue_for(cast.clerk, 2)
    scene(cast)
  })
}

// ## What several features' scenes go on to do

// It's for `:spending_only`. Tangerine goes out, Hal raises Salt, Ida cuts Books, Bluebird goes
// out, and Ida adds Films. The total goes to $66,000.10, by way of $66,000.60 and $65,500.10.
pub fn three_changes(cast: Cast) {
  _ = issue_for(cast.clerk, 2)
  revise(cast.hal, salt, 12_000.10, "The bid came in high")
  wait(48h)
  revise(cast.ida, books, 3_500, "A gift from the Friends")
  _ = issue_for(cast.clerk, 9)
  _ = cast.ida.send(Server.lines.add(library, "Films", 500, "By request"))
}

// It's for `:both_sides`, and leaves $12,500 to raise.
pub fn revise_both_sides(cast: Cast) {
  revise(cast.hal, salt, 12_000)
  revise(cast.hal, aid, 4_500)
  revise(cast.ida, fees, 0)
}

pub fn add_roof_and_grant(cast: Cast) {
  _ = cast.ida.send(Server.lines.add(library, "Roof", 14_800, "It leaks"))
  _ = cast.ida.send(Server.lines.add(library, "Roof grant", 14_800, "We won it", :revenue))
}

pub fn open_markups(cast: Cast, packet: PacketNumber) -> BrowserTab {
  tab = cast.cora.open_tab("/since/{packet}")
  tab.click("Mark up your copy")
  tab
}
