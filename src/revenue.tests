// Revenue lines, and what they leave to be raised by taxes.
import calls { Seen }
import test_tabs { css }
import server/scenarios { wait }
import ./account { signed_in }
import ./budget
import ./larkspur { Cast, figure_of, library, rename, revise, roads }
import ./lines
import ./main { play_in_town }
import ./packets { issue_for }
import ./people { invited }
import ./register
import ./town

with scenarios

// They're added in an order that isn't the printout's.
pub const salt = 1   // Roads spends $10,000.
pub const fees = 2   // The Library gets $250.50.
pub const aid = 3    // Roads gets $4,000.
pub const books = 4  // The Library spends $5,000.

// Runs a scene in which the clerk has just issued Tangerine, with $10,749.50 to be raised by taxes.
pub fn play_with_revenue(scene: fn(Cast)) {
  play_in_town(() => {
    clerk = signed_in("clerk")
    for name in ["Roads", "Library"] { _ = clerk.send(Server.town.add_department(name)) }
    (hal, ida) = (invited("Hal", :head, [roads]).0, invited("Ida", :head, [library]).0)
    _ = hal.send(Server.lines.add(roads, "Salt", 10_000, "As last year"))
    _ = ida.send(Server.lines.add(library, "Late fees", 250.50, "As last year", :revenue))
    _ = hal.send(Server.lines.add(roads, "State road aid", 4_000, "As last year", :revenue))
    _ = ida.send(Server.lines.add(library, "Books", 5_000, "As last year"))
    _ = issue_for(clerk, 2)
    scene(Cast { clerk, hal, ida, cora: invited("Cora").0 })
  })
}

test "a revenue line is only for its own head, and can't share a name with a spending line" {
  play_with_revenue(cast => {
    expect revise(cast.ida, aid, 4_100) fails e and e.kind is :forbidden
    expect cast.cora.send(Server.lines.add(roads, "Tolls", 1, "Mine", :revenue)) fails e
      and e.kind is :forbidden

    taken = "This department already has a line with that name."
    expect cast.hal.send(Server.lines.add(roads, "salt", 1, "Sold", :revenue)) fails e
      and e.message == taken
    expect cast.hal.send(Server.lines.add(roads, "state road aid", 1, "Repaid")) fails e
      and e.message == taken
    expect rename(cast.hal, aid, "Salt") fails e and e.message == taken
  })
}

test "revising, correcting and renaming a revenue line leave spending alone" {
  play_with_revenue(cast => {
    revise(cast.hal, aid, 40_000)
    cast.clerk.send(Server.lines.revise(Seen.of(figure_of(cast.clerk, aid)), 4_400, "A zero", 5))
    rename(cast.hal, aid, "Highway aid")
    expect cast.cora.send(Server.budget.today()).total == 15_000
  })
}

// ## Through the page

test "a new line is spending unless its author says that it's revenue" with test_tabs {
  play_with_revenue(cast => {
    tab = cast.ida.open_tab("/budget")
    for name in ["Roof grant", "Roof"] {
      tab.click("Add a line to Library")
      expect tab.is_checked("Spending")
      if name == "Roof grant" { tab.click("Revenue, such as fees, grants or state aid") }
      tab.type("What's it for?", name)
      tab.type("Amount, in dollars", "14,800")
      tab.type("Why?", "It leaks")
      tab.click("Add the line")
    }

    expect tab.is_visible("Added Roof grant (revenue) to Library.")
    expect cast.cora.send(Server.register.newest_first())[..2].map(it => (it.line_name, it.side))
      == [("Roof", :spending), ("Roof grant", :revenue)]
  })
}

test "revenue can't be below $0, or a billion dollars" with test_tabs {
  play_with_revenue(cast => {
    tab = cast.hal.open_tab("/budget")
    tab.click("Add a line to Roads")
    tab.click("Revenue, such as fees, grants or state aid")
    tab.type("What's it for?", "Tolls")
    tab.type("Why?", "A new bridge")
    for amount in ["-1", "−$1", "$1,000,000,000"] {
      tab.type("Amount, in dollars", amount)
      tab.click("Add the line")
      expect tab.is_visible("Enter dollars and cents, such as 12,500 or 12,500.75.")
    }

    expect cast.cora.send(Server.register.newest_first()).size == 4
  })
}

test "words say that a line is revenue on its screen, in its forms and in the register"
    with test_tabs {
  play_with_revenue(cast => {
    revise(cast.hal, aid, 4_500)
    revise(cast.hal, aid, 3_900)
    rename(cast.hal, aid, "Highway aid")
    tab = cast.hal.open_tab("/lines/{aid}")
    expect tab.is_visible("Today this revenue line is")
    expect tab.texts(css(".history .badge")) == ["Revenue", "Revenue", "Revenue", "Revenue"]
    expect tab.texts(css(".history .what"))[1..] == [
      "Revenue came down from $4,500 to $3,900.",
      "Revenue went up from $4,000 to $4,500.",
      "A new revenue line, at $4,000.",
    ]

    for button in ["Revise", "Rename", "Correct entry 5"] {
      tab.click(button)
      expect tab.texts(css("dialog h2")) == ["{button.cut(' ').0} Highway aid (revenue)"]
      tab.click("Cancel")
    }

    tab.visit("/lines/{salt}")
    expect not tab.screen().lower_ascii().contains("revenue")

    tab.visit("/register")
    revenue: List<Text> = [
      "Highway aid", "State road aid", "State road aid", "State road aid", "Late fees",
    ]
    expect tab.texts(css("tbody td:has(.badge) a")) == revenue
    tab.type("Search", "revenue")
    wait(1s)
    expect tab.texts(css("tbody a")) == revenue
  })
}
