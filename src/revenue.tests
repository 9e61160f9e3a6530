// Revenue lines, and what they leave to be raised by taxes.
import calls { Seen }
import server/scenarios
import ./account { signed_in }
import ./budget
import ./larkspur { Cast, figure_of, library, rename, revise, roads }
import ./lines
import ./main { play_in_town }
import ./packets { issue_for }
import ./people { invited }
import ./town

with scenarios

// They're added in an order that isn't the printout's.
pub const salt = 1   // Roads spends $10,000.
pub const fees = 2   // The Library gets $250.50.
pub const aid = 3    // Roads gets $4,000.
pub const books = 4  // The Library spends $5,000.

// Runs a scene in which the clerk has just issued Tangerine, with $10,749.50 to be raised by taxes.
pub fn play_with_revenue(scene: fn(Cast)) {
  play_in_town(() => {
    clerk = signed_in("clerk")
    for name in ["Roads", "Library"] { _ = clerk.send(Server.town.add_department(name)) }
    (hal, ida) = (invited("Hal", :head, [roads]).0, invited("Ida", :head, [library]).0)
    _ = hal.send(Server.lines.add(roads, "Salt", 10_000, "As last year"))
    _ = ida.send(Server.lines.add(library, "Late fees", 250.50, "As last year", :revenue))
    _ = hal.send(Server.lines.add(roads, "State road aid", 4_000, "As last year", :revenue))
    _ = ida.send(Server.lines.add(library, "Books", 5_000, "As last year"))
    _ = issue_for(clerk, 2)
    scene(Cast { clerk, hal, ida, cora: invited("Cora").0 })
  })
}

test "a revenue line is only for its own head, and can't share a name with a spending line" {
  play_with_revenue(cast => {
    expect revise(cast.ida, aid, 4_100) fails e and e.kind is :forbidden
    expect cast.cora.send(Server.lines.add(roads, "Tolls", 1, "Mine", :revenue)) fails e
      and e.kind is :forbidden

    taken = "This department already has a line with that name."
    expect cast.hal.send(Server.lines.add(roads, "salt", 1, "Sold", :revenue)) fails e
      and e.message == taken
    expect cast.hal.send(Server.lines.add(roads, "state road aid", 1, "Repaid")) fails e
      and e.message == taken
    expect rename(cast.hal, aid, "Salt") fails e and e.message == taken
  })
}

test "revising, correcting and renaming a revenue line leave spending alone" {
  play_with_revenue(cast => {
    revise(cast.hal, aid, 40_000)
    cast.clerk.send(Server.lines.revise(Seen.of(figure_of(cast.clerk, aid)), 4_400, "A zero", 5))
    rename(cast.hal, aid, "Highway aid")
    expect cast.cora.send(Server.budget.today()).total == 15_000
  })
}
