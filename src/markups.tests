import test_tabs { css }
import server/scenarios { becomes_true }
import ./lines
import ./testing/acts { give_value, issue_for, rename, rename_department, revise }
import ./testing/larkspur {
  add_roof_and_grant, aid, books, library, open_markups, paving, play_after_tangerine,
  play_in_larkspur, revise_both_sides, roads, salt, three_changes,
}
import ./testing/readers { groups_shown, markup_rows, totals_shown }
import ./town

with scenarios, test_tabs

// ## Lines

test "a member is told just which figures to pencil into their copy" {
  play_in_larkspur(:spending_only, cast => {
    three_changes(cast)
    revise(cast.hal, salt, 11_000)
    _ = cast.hal.send(Server.lines.add(roads, "Signs", 75, "Two were stolen"))
    expect markup_rows(open_markups(cast, 1)) == [
      "Subtotal | Roads | $60,000.00 | $61,075.00 | +$1,075",
      "Salt | Roads | $10,000.00 | $11,000.00 | +$1,000",
      "Signs | Roads | New line | $75.00 | +$75",
      "Subtotal | Library | $4,000.50 | $4,000.00 | −$0.50",
      "Books | Library | $4,000.50 | $3,500.00 | −$500.50",
      "Films | Library | New line | $500.00 | +$500",
      "Total | All departments | $64,000.50 | $65,075.00 | +$1,074.50",
    ]
  })
}

test "a renamed line is marked up with the name that's in the member's own copy" {
  play_in_larkspur(:spending_only, cast => {
    tangerine = issue_for(cast.clerk, 2)
    rename(cast.hal, paving, "Blacktop")
    films = cast.ida.send(Server.lines.add(library, "Flims", 0, "By request"))
    bluebird = issue_for(cast.clerk, 9)
    rename(cast.hal, paving, "Asphalt")
    rename(cast.ida, films, "Films")
    rename(cast.hal, salt, "Sand")
    revise(cast.hal, salt, 9_000)

    tab = open_markups(cast, tangerine)
    expect markup_rows(tab) == [
      "Subtotal | Roads | $60,000.00 | $59,000.00 | −$1,000",
      "Sand (printed as Salt) | Roads | $10,000.00 | $9,000.00 | −$1,000",
      "Asphalt (printed as Paving) | Roads | No change | $50,000.00 | $0",
      "Films | Library | New line | $0.00 | $0",
      "Total | All departments | $64,000.50 | $63,000.50 | −$1,000",
    ]
    expect tab.texts(css("tbody del")) == ["$60,000.00", "$10,000.00", "$64,000.50"]
    expect not tab.has_text(css("main"), "canceled out")

    expect markup_rows(open_markups(cast, bluebird))[2..] == [
      "Asphalt (printed as Blacktop) | Roads | No change | $50,000.00 | $0",
      "Films (printed as Flims) | Library | No change | $0.00 | $0",
      "Total | All departments | $64,000.50 | $63,000.50 | −$1,000",
    ]
  })
}

test "a markup says which heading to look under in the member's own copy" {
  play_in_larkspur(:spending_only, cast => {
    tangerine = issue_for(cast.clerk, 2)

    // The paper's "Roads" is now Public Works, and today's Roads isn't in it.
    rename_department(cast.clerk, roads, "Roads", "Public Works")
    new_roads = cast.clerk.send(Server.town.add_department("Roads"))
    revise(cast.hal, salt, 9_000)
    revise(cast.ida, books, 4_000)
    _ = cast.hal.send(Server.lines.add(roads, "Drains", 75, "They flooded"))
    _ = cast.clerk.send(Server.lines.add(new_roads, "Salt", 500, "For the bypass"))

    expect markup_rows(open_markups(cast, tangerine)) == [
      "Subtotal | Public Works (printed as Roads) | $60,000.00 | $59,075.00 | −$925",
      "Salt | Public Works (printed as Roads) | $10,000.00 | $9,000.00 | −$1,000",
      "Drains | Public Works (printed as Roads) | New line | $75.00 | +$75",
      "Subtotal | Library | $4,000.50 | $4,000.00 | −$0.50",
      "Books | Library | $4,000.50 | $4,000.00 | −$0.50",
      "Subtotal | Roads (not in your copy) | New subtotal | $500.00 | +$500",
      "Salt | Roads (not in your copy) | New line | $500.00 | +$500",
      "Total | All departments | $64,000.50 | $63,575.00 | −$425.50",
    ]
  })
}

test "a member is told that changes canceled out only if each line is as printed" {
  play_in_larkspur(:spending_only, cast => {
    all_clear = "The changes canceled out, so every line in your copy is still right."
    tangerine = issue_for(cast.clerk, 2)
    revise(cast.hal, salt, 11_000)
    revise(cast.hal, paving, 49_000)
    rename(cast.ida, books, "Novels")

    // The total is as it was printed, but the lines aren't.
    tab = open_markups(cast, tangerine)
    expect tab.texts(css("tbody a")) == ["Salt", "Paving", "Novels"] and markup_rows(tab).size == 3
    expect not tab.has_text(css("main"), all_clear)

    revise(cast.hal, salt, 10_000)
    revise(cast.hal, paving, 50_000)
    rename(cast.ida, books, "Books")
    expect becomes_true(15s, () => tab.is_visible(all_clear))
    expect tab.count(css("tbody a")) == 0
    expect tab.is_visible("After 6 changes, the total is still about")
  })
}

test "markups that don't fit on one page go on to the next" {
  play_in_larkspur(:spending_only, cast => {
    tangerine = issue_for(cast.clerk, 2)
    for n in 1..=101 {
      _ = cast.hal.send(Server.lines.add(roads, "Street {n}", 1, "Potholes"))
    }

    tab = open_markups(cast, tangerine)
    expect markup_rows(tab).size == 100 and tab.count(css("tbody a")) == 99
    tab.click("Next page")
    expect tab.texts(css("tbody a")) == ["Street 100", "Street 101"]
    expect groups_shown(tab) == ["Roads: Street 100", "Totals: Total"]
    expect markup_rows(tab)[2..] == ["Total | All departments | $64,000.50 | $64,101.50 | +$101"]
  })
}

// ## Subtotals and totals

test "the markups follow the printout, with each subtotal and total that differs" {
  play_after_tangerine(:both_sides, cast => {
    revise_both_sides(cast)
    tab = open_markups(cast, 1)
    for total in ["Taxes", "Spending", "Revenue"] {
      tab.click(total)
      expect markup_rows(tab) == [
        "Spending subtotal | Roads | $10,000.00 | $12,000.00 | +$2,000",
        "Salt | Roads | $10,000.00 | $12,000.00 | +$2,000",
        "Revenue subtotal | Roads | $4,000.00 | $4,500.00 | +$500",
        "State road aid Revenue | Roads | $4,000.00 | $4,500.00 | +$500",
        "Revenue subtotal | Library | $250.50 | $0.00 | −$250.50",
        "Late fees Revenue | Library | $250.50 | $0.00 | −$250.50",
        "Spending | All departments | $15,000.00 | $17,000.00 | +$2,000",
        "Revenue | All departments | $4,250.50 | $4,500.00 | +$249.50",
        "To be raised by taxes | All departments | $10,749.50 | $12,500.00 | +$1,750.50",
      ]
    }
  })
}

test "a roof and its grant mark up both sides, and not taxes" {
  play_after_tangerine(:both_sides, cast => {
    add_roof_and_grant(cast)
    expect markup_rows(open_markups(cast, 1)) == [
      "Spending subtotal | Library | $5,000.00 | $19,800.00 | +$14,800",
      "Roof | Library | New line | $14,800.00 | +$14,800",
      "Revenue subtotal | Library | $250.50 | $15,050.50 | +$14,800",
      "Roof grant Revenue | Library | New line | $14,800.00 | +$14,800",
      "Spending | All departments | $15,000.00 | $29,800.00 | +$14,800",
      "Revenue | All departments | $4,250.50 | $19,050.50 | +$14,800",
    ]
  })
}

test "a subtotal or a total that the copy lacks is marked up, even at $0" {
  play_in_larkspur(:spending_only, cast => {
    tangerine = issue_for(cast.clerk, 2)
    _ = cast.ida.send(Server.lines.add(library, "Late fees", 0, "Perhaps", :revenue))
    revise(cast.hal, salt, 9_000)
    expect markup_rows(open_markups(cast, tangerine))[2..] == [
      "Revenue subtotal | Library | New subtotal | $0.00 | $0",
      "Late fees Revenue | Library | New line | $0.00 | $0",
      "Spending (printed as Total) | All departments | $64,000.50 | $63,000.50 | −$1,000",
      "Revenue | All departments | New total | $0.00 | ",
      "To be raised by taxes | All departments | New total | $63,000.50 | ",
    ]
  })
}

test "a markup says what's left over, and never has taxes below $0" {
  play_after_tangerine(:both_sides, cast => {
    revise(cast.hal, aid, 40_000)
    bluebird = issue_for(cast.clerk, 9)
    revise(cast.hal, aid, 20_000)
    expect markup_rows(open_markups(cast, bluebird))[3..] == [
      "To be raised by taxes | All departments | $25,250.50 left over | $5,250.50 left over | +$20,000",
    ]
  })
}

test "a packet with only revenue prints no spending, and the first spending line marks that up" {
  play_in_larkspur(:no_lines, cast => {
    _ = cast.hal.send(Server.lines.add(roads, "State road aid", 4_000, "As last year", :revenue))
    give_value(cast.clerk, "$2,600,000")
    tangerine = issue_for(cast.clerk, 2)
    tab = cast.cora.open_tab("/packets/{tangerine}")
    expect tab.texts(css(".side-heading")) == ["Revenue"]
    expect totals_shown(tab, ".cover") == [
      "Left over $4,000",
      "Spending $0.00",
      "Revenue $4,000.00",
      "To be raised by taxes Nothing, with $4,000.00 left over",
    ]
    expect tab.texts(css(".cover .tax-rate strong")) == ["$0.00"]

    _ = cast.clerk.send(Server.lines.add(roads, "Salt", 10_000, "As last year"))
    expect markup_rows(open_markups(cast, tangerine)) == [
      "Spending subtotal | Roads | New subtotal | $10,000.00 | +$10,000",
      "Salt | Roads | New line | $10,000.00 | +$10,000",
      "Spending | All departments | $0.00 | $10,000.00 | +$10,000",
      "To be raised by taxes | All departments | $4,000.00 left over | $6,000.00 | +$10,000",
      "Tax rate per $1,000, on a taxable value of $2,600,000 | All departments | $0.00 | $2.31 | +$2.31",
    ]
  })
}

// ## The rate

test "the markups end with the rate, once it differs" {
  play_in_larkspur(:both_sides, cast => {
    give_value(cast.clerk, "$2,600,000")
    tangerine = issue_for(cast.clerk, 2)
    revise(cast.hal, salt, 10_010)
    expect markup_rows(open_markups(cast, tangerine)) == [
      "Spending subtotal | Roads | $10,000.00 | $10,010.00 | +$10",
      "Salt | Roads | $10,000.00 | $10,010.00 | +$10",
      "Spending | All departments | $15,000.00 | $15,010.00 | +$10",
      "To be raised by taxes | All departments | $10,749.50 | $10,759.50 | +$10",
    ]

    revise(cast.hal, salt, 12_000)
    tab = open_markups(cast, tangerine)
    expect markup_rows(tab)[4..] == [
      "Tax rate per $1,000, on a taxable value of $2,600,000 | All departments | $4.14 | $4.91 | +$0.77",
    ]
    expect tab.texts(css("tbody del")).last() == "$4.14"
  })
}

test "the rate is marked up when only the taxable value has been changed, given or cleared" {
  (printed, today, row) = each(
    (
      "2600000",
      "3000000",
      "Tax rate per $1,000, on a taxable value of $3,000,000 (printed as $2,600,000) | All departments | $4.14 | $3.59 | −$0.55",
    ),
    (
      "",
      "2600000",
      "Tax rate per $1,000, on a taxable value of $2,600,000 | All departments | New rate | $4.14 | ",
    ),
    ("2600000", "", "Tax rate per $1,000 | All departments | $4.14 | No rate | "),
  )
  play_in_larkspur(:both_sides, cast => {
    give_value(cast.clerk, printed)
    tangerine = issue_for(cast.clerk, 2)
    give_value(cast.clerk, today)
    expect markup_rows(open_markups(cast, tangerine)) == [row]
  })
}

test "the rate is marked up for its taxable value, when more taxes on a higher one leave it the same" {
  play_in_larkspur(:both_sides, cast => {
    give_value(cast.clerk, "$2,600,000")
    tangerine = issue_for(cast.clerk, 2)
    revise(cast.hal, salt, 12_000)
    give_value(cast.clerk, "$3,080,000")
    tab = open_markups(cast, tangerine)
    expect markup_rows(tab) == [
      "Spending subtotal | Roads | $10,000.00 | $12,000.00 | +$2,000",
      "Salt | Roads | $10,000.00 | $12,000.00 | +$2,000",
      "Spending | All departments | $15,000.00 | $17,000.00 | +$2,000",
      "To be raised by taxes | All departments | $10,749.50 | $12,749.50 | +$2,000",
      "Tax rate per $1,000, on a taxable value of $3,080,000 (printed as $2,600,000) | All departments | No change | $4.14 | $0",
    ]

    tab.visit("/packets/{tangerine}")
    expect tab.texts(css(".cover .tax-rate"))
      == ["Tax rate: $4.14 per $1,000, on a taxable value of $2,600,000."]
  })
}

test "a new taxable value that leaves the rate as it was is a markup, until it's put back" {
  play_in_larkspur(:both_sides, cast => {
    give_value(cast.clerk, "$2,600,000")
    tangerine = issue_for(cast.clerk, 2)
    give_value(cast.clerk, "$2,601,000")
    tab = cast.cora.open_tab("/since/{tangerine}")
    expect tab.count(css(".step")) == 0 and tab.is_visible("Mark up your copy")
    tab.click("Mark up your copy")
    expect markup_rows(tab) == [
      "Tax rate per $1,000, on a taxable value of $2,601,000 (printed as $2,600,000) | All departments | No change | $4.14 | $0",
    ]

    give_value(cast.clerk, "$2,600,000")
    tab.reload()
    expect tab.screen().contains("Your copy is up to date")
      and not tab.is_visible("Mark up your copy")
  })
}

test "with no rate on the copy or today, a new taxable value needs no markup" {
  play_in_larkspur(:spending_only, cast => {
    give_value(cast.clerk, "$2,600,000")
    tangerine = issue_for(cast.clerk, 2)
    give_value(cast.clerk, "$2,601,000")
    expect not cast.cora.open_tab("/since/{tangerine}").is_visible("Mark up your copy")
  })
}

test "a copy with no revenue lacks the rate, even if there was a taxable value then" {
  play_in_larkspur(:spending_only, cast => {
    give_value(cast.clerk, "$2,600,000")
    tangerine = issue_for(cast.clerk, 2)
    _ = cast.ida.send(Server.lines.add(library, "Late fees", 0, "Perhaps", :revenue))
    expect markup_rows(open_markups(cast, tangerine)).last()
      == "Tax rate per $1,000, on a taxable value of $2,600,000 | All departments | New rate | $24.62 | "
  })
}

// ## Where each group of rows begins

test "a heading begins each department's rows on each side, and the totals" {
  play_after_tangerine(:both_sides, cast => {
    revise_both_sides(cast)
    rename(cast.ida, books, "Novels")
    give_value(cast.clerk, "$2,600,000")
    expect groups_shown(open_markups(cast, 1)) == [
      "Roads spending: Spending subtotal",
      "Library spending: Novels (printed as Books)",
      "Roads revenue: Revenue subtotal",
      "Library revenue: Revenue subtotal",
      "Totals: Spending",
    ]
  })
}

test "the headings are left out while the markups are sorted by a column" {
  play_in_larkspur(:spending_only, cast => {
    tangerine = issue_for(cast.clerk, 2)
    revise(cast.hal, salt, 9_000)
    tab = open_markups(cast, tangerine)
    for _ in ["ascending", "descending"] {
      tab.click("Write in")
      expect groups_shown(tab).is_empty() and markup_rows(tab).size == 3
    }

    tab.click("Write in")
    expect groups_shown(tab) == ["Roads: Subtotal", "Totals: Total"]
  })
}

test "a phone has the headings too, each as wide as its rows" {
  set_time_limit(2m)
  play_in_larkspur(:spending_only, cast => {
    tangerine = issue_for(cast.clerk, 2)
    revise(cast.hal, salt, 9_000)
    tab = open_markups(cast, tangerine)
    tab.resize(390, 800)
    width = tab.bounding_box(css("tbody")).width
    expect tab.bounding_boxes(css(".group")).map(it => it.width) == [width, width]
    expect tab.texts(css(".group th")) == ["Roads", "Totals"]
  })
}
