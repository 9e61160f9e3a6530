// A tiny town for scenes, whose figures are easy to add up by hand.
import test_tabs { BrowserTab }
import server/scenarios { TestClient }
import ../account { signed_in }
import ../lines
import ../main { play_in_town }
import ../people { invited }
import ../state { PacketNumber }
import ../town

pub const roads = 1
pub const library = 2

pub const salt = 1    // Roads, $10,000.00
pub const paving = 2  // Roads, $50,000.00
pub const books = 3   // Library, $4,000.50

// Hal heads Roads, Ida heads the Library, and Cora is on the council.
pub data Cast { clerk: TestClient, hal: TestClient, ida: TestClient, cora: TestClient }

// Runs a scene in a draft whose three lines come to $64,000.50.
pub fn play_in_larkspur(scene: fn(Cast)) {
  play_in_town(() => {
    clerk = signed_in("clerk")
    for name in ["Roads", "Library"] { _ = clerk.send(Server.town.add_department(name)) }
    (hal, ida) = (invited("Hal", :head, [roads]).0, invited("Ida", :head, [library]).0)
    _ = hal.send(Server.lines.add(roads, "Salt", 10_000, "As last year"))
    _ = hal.send(Server.lines.add(roads, "Paving", 50_000, "Mill Road"))
    _ = ida.send(Server.lines.add(library, "Books", 4_000.50, "As last year"))
    scene(Cast { clerk, hal, ida, cora: invited("Cora").0 })
  })
}

pub fn open_markups(cast: Cast, packet: PacketNumber) -> BrowserTab {
  tab = cast.cora.open_tab("/since/{packet}")
  tab.click("Mark up your copy")
  tab
}
