// Revenue lines, and what they leave to be raised by taxes.
import calls { Seen }
import test_tabs { css }
import server/scenarios { wait }
import ../share/totals { Totals }
import ./budget
import ./lines
import ./packets
import ./register
import ./testing/acts { figure_of, issue_for, march, rename, revise }
import ./testing/larkspur {
  add_roof_and_grant, aid, play_after_tangerine, play_in_larkspur, roads, salt,
}
import ./testing/readers { printed_rows, totals_shown }
import ./town

with scenarios

test "a revenue line is only for its own head, and can't share a name with a spending line" {
  play_after_tangerine(:both_sides, cast => {
    expect revise(cast.ida, aid, 4_100) fails e and e.kind is :forbidden
    expect cast.cora.send(Server.lines.add(roads, "Tolls", 1, "Mine", :revenue)) fails e
      and e.kind is :forbidden

    taken = "This department already has a line with that name."
    expect cast.hal.send(Server.lines.add(roads, "salt", 1, "Sold", :revenue)) fails e
      and e.message == taken
    expect cast.hal.send(Server.lines.add(roads, "state road aid", 1, "Repaid")) fails e
      and e.message == taken
    expect rename(cast.hal, aid, "Salt") fails e and e.message == taken
  })
}

test "revising, correcting and renaming a revenue line leave spending alone" {
  play_after_tangerine(:both_sides, cast => {
    revise(cast.hal, aid, 40_000)
    cast.clerk.send(Server.lines.revise(Seen.of(figure_of(cast.clerk, aid)), 4_400, "A zero", 5))
    rename(cast.hal, aid, "Highway aid")
    expect cast.cora.send(Server.budget.today()).totals
      == Totals { spending: 15_000, revenue: 4_650.50, has_revenue: true }
  })
}

// ## Through the page

test "a new line is spending unless its author says that it's revenue" with test_tabs {
  play_after_tangerine(:both_sides, cast => {
    tab = cast.ida.open_tab("/budget")
    for name in ["Roof grant", "Roof"] {
      tab.click("Add a line to Library")
      expect tab.is_checked("Spending")
      if name == "Roof grant" { tab.click("Revenue, such as fees, grants or state aid") }
      tab.type("What's it for?", name)
      tab.type("Amount, in dollars", "14,800")
      tab.type("Why?", "It leaks")
      tab.click("Add the line")
    }

    expect tab.is_visible("Added Roof grant (revenue) to Library.")
    expect cast.cora.send(Server.register.newest_first())[..2].map(it => (it.line_name, it.side))
      == [("Roof", :spending), ("Roof grant", :revenue)]
  })
}

test "revenue can't be below $0, or a billion dollars" with test_tabs {
  play_after_tangerine(:both_sides, cast => {
    tab = cast.hal.open_tab("/budget")
    tab.click("Add a line to Roads")
    tab.click("Revenue, such as fees, grants or state aid")
    tab.type("What's it for?", "Tolls")
    tab.type("Why?", "A new bridge")
    for amount in ["-1", "−$1", "$1,000,000,000"] {
      tab.type("Amount, in dollars", amount)
      tab.click("Add the line")
      expect tab.is_visible("Enter dollars and cents, such as 12,500 or 12,500.75.")
    }

    // The server refuses them too, from a caller that isn't the page.
    for amount in ["-1", "1000000000"] {
      call =
        `{"department":1,"name":"Tolls","reason":"Bridge","side":"revenue","amount":` + amount + "}"
      reply =
        cast.hal.with_header("idempotency-key", "press-{amount}").post("/_calls/lines/add", call)
      expect reply.text_at("message") == "Enter an amount from $0 to $999,999,999.99."
    }

    expect cast.cora.send(Server.register.newest_first()).size == 4
  })
}

test "words say that a line is revenue on its screen, in its forms and in the register"
    with test_tabs {
  play_after_tangerine(:both_sides, cast => {
    revise(cast.hal, aid, 4_500)
    revise(cast.hal, aid, 3_900)
    rename(cast.hal, aid, "Highway aid")
    tab = cast.hal.open_tab("/lines/{aid}")
    expect tab.is_visible("Today this revenue line is")
    expect tab.texts(css(".history .badge")) == ["Revenue", "Revenue", "Revenue", "Revenue"]
    expect tab.texts(css(".history .what"))[1..] == [
      "Revenue came down from $4,500 to $3,900.",
      "Revenue went up from $4,000 to $4,500.",
      "A new revenue line, at $4,000.",
    ]

    for button in ["Revise", "Rename", "Correct entry 5"] {
      tab.click(button)
      expect tab.texts(css("dialog h2")) == ["{button.cut(' ').0} Highway aid (revenue)"]
      tab.click("Cancel")
    }

    tab.visit("/lines/{salt}")
    expect not tab.screen().lower_ascii().contains("revenue")

    tab.visit("/register")
    revenue: List<Text> = [
      "Highway aid", "State road aid", "State road aid", "State road aid", "Late fees",
    ]
    expect tab.texts(css("tbody td:has(.badge) a")) == revenue
    tab.type("Search", "revenue")
    wait(1s)
    expect tab.texts(css("tbody a")) == revenue
  })
}

test "correcting a revenue line's rename keeps its new name, its side and its figure"
    with test_tabs {
  play_in_larkspur(:both_sides, cast => {
    rename(cast.hal, aid, "Highway aid")
    tab = cast.hal.open_tab("/lines/{aid}")
    tab.click("Correct entry 5")
    tab.type("New figure, in dollars", "4000")
    tab.type("What was wrong?", "It's the state that renamed it")
    tab.click("Save")

    expect tab.texts(css("h1")) == ["Highway aid"]
    expect tab.texts(css(".history h3 > *")) == [
      "Highway aid", "Revenue", "Correction",
      "Highway aid", "Revenue", "Corrected later",
      "State road aid", "Revenue",
    ]
    expect tab.texts(css(".history .what"))[0]
      == "An earlier entry was put right. It's still $4,000."
    expect tab.texts(css(".history small"))[..2]
      == ["Entry 6, correcting entry 5", "Entry 5, corrected by entry 6"]
    expect totals_shown(cast.cora.open_tab("/"))[3] == "To be raised by taxes $10,749.50"
  })
}

test "the home screen, the Budget screen and the next packet have three totals" with test_tabs {
  play_after_tangerine(:both_sides, cast => {
    tab = cast.clerk.open_tab(each("/", "/budget", "/packets"))
    expect totals_shown(tab) == [
      "To be raised by taxes, about $10,700",
      "Spending $15,000.00",
      "Revenue $4,250.50",
      "To be raised by taxes $10,749.50",
    ]

    revise(cast.hal, aid, 40_000)
    tab.reload()
    expect totals_shown(tab) == [
      "Left over, about $25,300",
      "Spending $15,000.00",
      "Revenue $40,250.50",
      "To be raised by taxes Nothing, with $25,250.50 left over",
    ]

    revise(cast.hal, aid, 14_749.50)
    tab.reload()
    expect totals_shown(tab) == [
      "To be raised by taxes $0",
      "Spending $15,000.00",
      "Revenue $15,000.00",
      "To be raised by taxes $0.00",
    ]
  })
}

test "there's one total until the draft has a revenue line, even one of $0" with test_tabs {
  play_in_larkspur(:spending_only, cast => {
    tab = cast.clerk.open_tab(each("/", "/budget", "/packets"))
    expect not tab.has_text(css("main"), "taxes") and not tab.has_text(css("main"), "Spending")
    _ = cast.hal.send(Server.lines.add(roads, "Tolls", 0, "Perhaps", :revenue))
    tab.reload()
    expect totals_shown(tab)[1..]
      == ["Spending $64,000.50", "Revenue $0.00", "To be raised by taxes $64,000.50"]
  })
}

test "a department has a subtotal for each side on which it has lines" with test_tabs {
  play_after_tangerine(:both_sides, cast => {
    docks = cast.clerk.send(Server.town.add_department("Docks"))
    _ = cast.clerk.send(Server.town.add_department("Parks"))
    _ = cast.clerk.send(Server.lines.add(docks, "Moorings", 75, "By the foot", :revenue))
    tab = cast.cora.open_tab("/budget")
    expect tab.texts(css(".department :is(h2, h3, .subtotal, a)")) == [
      "Roads", "Spending", "$10,000.00", "Salt", "Revenue", "$4,000.00", "State road aid",
      "Library", "Spending", "$5,000.00", "Books", "Revenue", "$250.50", "Late fees",
      "Docks", "Revenue", "$75.00", "Moorings",
      "Parks",
    ]
  })
}

test "the later of two people to revise revenue is shown the new figure, and asked again"
    with test_tabs {
  play_after_tangerine(:both_sides, cast => {
    tab = cast.clerk.open_tab("/budget")
    tab.click("Revise State road aid")
    tab.type("New figure, in dollars", "4,200")
    tab.type("Why?", "The state's letter")
    tab.set_network(:late_request(2s))
    tab.click("Save")
    revise(cast.hal, aid, 4_100)
    tab.set_network(:ok)
    wait(10s)

    expect tab.texts(css(".newer strong")) == ["$4,100"]
    expect tab.has_text(css("dialog"), "Yours hasn't been saved. Do you still want it?")
    expect totals_shown(cast.cora.open_tab("/"))[3] == "To be raised by taxes $10,649.50"
  })
}

// ## Packets

test "a packet prints spending and then revenue, with three totals on its cover and at its end"
    with test_tabs {
  play_after_tangerine(:both_sides, cast => {
    revise(cast.hal, aid, 1)
    tab = cast.cora.open_tab("/packets/1")
    expect tab.texts(css(".side-heading")) == ["Spending", "Revenue"]
    expect printed_rows(tab) == [
      "Roads spending $10,000.00", "Salt $10,000.00",
      "Library spending $5,000.00", "Books $5,000.00",
      "Roads revenue $4,000.00", "State road aid $4,000.00",
      "Library revenue $250.50", "Late fees $250.50",
    ]
    expect not tab.screen().contains("6,000")

    three: List<Text> = [
      "Spending $15,000.00",
      "Revenue $4,250.50",
      "To be raised by taxes $10,749.50",
    ]
    expect totals_shown(tab, ".cover")[0] == "To be raised by taxes, about $10,700"
    expect totals_shown(tab, ".cover")[1..] == three and totals_shown(tab, ".closing")[1..] == three
  })
}

test "a packet with a revenue line of $0 has three totals, and the one before it has one"
    with test_tabs {
  play_in_larkspur(:spending_only, cast => {
    tab = cast.cora.open_tab("/packets/{issue_for(cast.clerk, 2)}")
    as_issued = tab.screen()
    _ = cast.hal.send(Server.lines.add(roads, "Tolls", 0, "Perhaps", :revenue))
    bluebird = issue_for(cast.clerk, 9)
    tab.reload()
    expect tab.screen() == as_issued

    tab.visit("/packets/{bluebird}")
    expect totals_shown(tab, ".closing")[1..]
      == ["Spending $64,000.50", "Revenue $0.00", "To be raised by taxes $64,000.50"]
    tab.visit("/packets")
    expect tab.texts(css(".issued .figures :is(strong, small)"))
      == ["$64,000.50", "to be raised by taxes", "$64,000.50", "of spending"]
  })
}

test "a packet with money left over says so, even after the mistake is corrected" with test_tabs {
  play_after_tangerine(:both_sides, cast => {
    revise(cast.hal, aid, 40_000)
    tab = cast.clerk.open_tab("/packets")
    tab.type("Date of the meeting", "2027-03-09")
    tab.click("Issue the packet")
    expect tab.has_text(
      css("dialog"),
      "It will show $15,000.00 of spending, $40,250.50 of revenue and $25,250.50 left over, for",
    )
    tab.click("Issue it")

    cast.clerk.send(Server.lines.revise(Seen.of(figure_of(cast.clerk, aid)), 4_400, "A zero", 5))
    tab.reload()
    expect totals_shown(tab, ".cover")[0] == "Left over, about $25,300"
    for part in [".cover", ".closing"] {
      expect totals_shown(tab, part)[3]
        == "To be raised by taxes Nothing, with $25,250.50 left over"
    }

    tab.visit("/packets")
    expect tab.texts(css(".issued .figures :is(strong, small)"))
      == ["$25,250.50 left over", "$10,749.50", "to be raised by taxes"]
  })
}

test "a roof and its grant are two changes, and stop a packet, though taxes are the same" {
  play_after_tangerine(:both_sides, cast => {
    seen = Seen.of(cast.clerk.send(Server.packets.shelf()).standing)
    add_roof_and_grant(cast)
    expect cast.clerk.send(Server.packets.issue(seen, march(9))) fails e
      and e.message.contains("no packet was issued")

    shelf = cast.cora.send(Server.packets.shelf())
    expect shelf.newest_first.map(it => (it.changes_since, it.is_up_to_date)) == [(2, false)]
    expect shelf.standing.totals.taxes() == 10_749.50
  })
}
