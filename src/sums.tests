import test_tabs { BrowserTab, css }
import server/scenarios
import ./lines
import ./testing/acts { give_value, issue_for, rename, revise }
import ./testing/larkspur {
  add_roof_and_grant, aid, books, library, open_markups, play_after_tangerine, play_in_larkspur,
  revise_both_sides, roads, salt,
}
import ./testing/readers { groups_shown, markup_rows, totals_shown }

with scenarios, test_tabs

test "the markups follow the printout, with each subtotal and total that differs" {
  play_after_tangerine(:both_sides, cast => {
    revise_both_sides(cast)
    tab = open_markups(cast, 1)
    for total in ["Taxes", "Spending", "Revenue"] {
      tab.click(total)
      expect markup_rows(tab) == [
        "Spending subtotal | Roads | $10,000.00 | $12,000.00 | +$2,000",
        "Salt | Roads | $10,000.00 | $12,000.00 | +$2,000",
        "Revenue subtotal | Roads | $4,000.00 | $4,500.00 | +$500",
        "State road aid Revenue | Roads | $4,000.00 | $4,500.00 | +$500",
        "Revenue subtotal | Library | $250.50 | $0.00 | −$250.50",
        "Late fees Revenue | Library | $250.50 | $0.00 | −$250.50",
        "Spending | All departments | $15,000.00 | $17,000.00 | +$2,000",
        "Revenue | All departments | $4,250.50 | $4,500.00 | +$249.50",
        "To be raised by taxes | All departments | $10,749.50 | $12,500.00 | +$1,750.50",
      ]
    }
  })
}

test "a roof and its grant mark up both sides, and not taxes" {
  play_after_tangerine(:both_sides, cast => {
    add_roof_and_grant(cast)
    expect markup_rows(open_markups(cast, 1)) == [
      "Spending subtotal | Library | $5,000.00 | $19,800.00 | +$14,800",
      "Roof | Library | New line | $14,800.00 | +$14,800",
      "Revenue subtotal | Library | $250.50 | $15,050.50 | +$14,800",
      "Roof grant Revenue | Library | New line | $14,800.00 | +$14,800",
      "Spending | All departments | $15,000.00 | $29,800.00 | +$14,800",
      "Revenue | All departments | $4,250.50 | $19,050.50 | +$14,800",
    ]
  })
}

test "a subtotal or a total that the copy lacks is marked up, even at $0" {
  play_in_larkspur(:spending_only, cast => {
    tangerine = issue_for(cast.clerk, 2)
    _ = cast.ida.send(Server.lines.add(library, "Late fees", 0, "Perhaps", :revenue))
    revise(cast.hal, salt, 9_000)
    expect markup_rows(open_markups(cast, tangerine))[2..] == [
      "Revenue subtotal | Library | New subtotal | $0.00 | $0",
      "Late fees Revenue | Library | New line | $0.00 | $0",
      "Spending (printed as Total) | All departments | $64,000.50 | $63,000.50 | −$1,000",
      "Revenue | All departments | New total | $0.00 | ",
      "To be raised by taxes | All departments | New total | $63,000.50 | ",
    ]
  })
}

test "a markup says what's left over, and never has taxes below $0" {
  play_after_tangerine(:both_sides, cast => {
    revise(cast.hal, aid, 40_000)
    bluebird = issue_for(cast.clerk, 9)
    revise(cast.hal, aid, 20_000)
    expect markup_rows(open_markups(cast, bluebird))[3..] == [
      "To be raised by taxes | All departments | $25,250.50 left over | $5,250.50 left over | +$20,000",
    ]
  })
}

test "a packet with only revenue prints no spending, and the first spending line marks that up" {
  play_in_larkspur(:no_lines, cast => {
    _ = cast.hal.send(Server.lines.add(roads, "State road aid", 4_000, "As last year", :revenue))
    give_value(cast.clerk, "$2,600,000")
    tangerine = issue_for(cast.clerk, 2)
    tab = cast.cora.open_tab("/packets/{tangerine}")
    expect tab.texts(css(".side-heading")) == ["Revenue"]
    expect totals_shown(tab, ".cover") == [
      "Left over $4,000",
      "Spending $0.00",
      "Revenue $4,000.00",
      "To be raised by taxes Nothing, with $4,000.00 left over",
    ]
    expect tab.texts(css(".cover .tax-rate strong")) == ["$0.00"]

    _ = cast.clerk.send(Server.lines.add(roads, "Salt", 10_000, "As last year"))
    expect markup_rows(open_markups(cast, tangerine)) == [
      "Spending subtotal | Roads | New subtotal | $10,000.00 | +$10,000",
      "Salt | Roads | New line | $10,000.00 | +$10,000",
      "Spending | All departments | $0.00 | $10,000.00 | +$10,000",
      "To be raised by taxes | All departments | $4,000.00 left over | $6,000.00 | +$10,000",
      "Tax rate per $1,000, on a taxable value of $2,600,000 | All departments | $0.00 | $2.31 | +$2.31",
    ]
  })
}

// ## The rate

test "the markups end with the rate, once it differs" {
  play_in_larkspur(:both_sides, cast => {
    give_value(cast.clerk, "$2,600,000")
    tangerine = issue_for(cast.clerk, 2)
    revise(cast.hal, salt, 10_010)
    expect markup_rows(open_markups(cast, tangerine)) == [
      "Spending subtotal | Roads | $10,000.00 | $10,010.00 | +$10",
      "Salt | Roads | $10,000.00 | $10,010.00 | +$10",
      "Spending | All departments | $15,000.00 | $15,010.00 | +$10",
      "To be raised by taxes | All departments | $10,749.50 | $10,759.50 | +$10",
    ]

    revise(cast.hal, salt, 12_000)
    tab = open_markups(cast, tangerine)
    expect markup_rows(tab)[4..] == [
      "Tax rate per $1,000, on a taxable value of $2,600,000 | All departments | $4.14 | $4.91 | +$0.77",
    ]
    expect tab.texts(css("tbody del")).last() == "$4.14"
  })
}

test "the rate is marked up when only the taxable value has been changed, given or cleared" {
  (printed, today, row) = each(
    (
      "2600000",
      "3000000",
      "Tax rate per $1,000, on a taxable value of $3,000,000 (printed as $2,600,000) | All departments | $4.14 | $3.59 | −$0.55",
    ),
    (
      "",
      "2600000",
      "Tax rate per $1,000, on a taxable value of $2,600,000 | All departments | New rate | $4.14 | ",
    ),
    ("2600000", "", "Tax rate per $1,000 | All departments | $4.14 | No rate | "),
  )
  play_in_larkspur(:both_sides, cast => {
    give_value(cast.clerk, printed)
    tangerine = issue_for(cast.clerk, 2)
    give_value(cast.clerk, today)
    expect markup_rows(open_markups(cast, tangerine)) == [row]
  })
}

test "the rate is marked up for its taxable value, when more taxes on a higher one leave it the same" {
  play_in_larkspur(:both_sides, cast => {
    give_value(cast.clerk, "$2,600,000")
    tangerine = issue_for(cast.clerk, 2)
    revise(cast.hal, salt, 12_000)
    give_value(cast.clerk, "$3,080,000")
    tab = open_markups(cast, tangerine)
    expect markup_rows(tab) == [
      "Spending subtotal | Roads | $10,000.00 | $12,000.00 | +$2,000",
      "Salt | Roads | $10,000.00 | $12,000.00 | +$2,000",
      "Spending | All departments | $15,000.00 | $17,000.00 | +$2,000",
      "To be raised by taxes | All departments | $10,749.50 | $12,749.50 | +$2,000",
      "Tax rate per $1,000, on a taxable value of $3,080,000 (printed as $2,600,000) | All departments | No change | $4.14 | $0",
    ]

    tab.visit("/packets/{tangerine}")
    expect tab.texts(css(".cover .tax-rate"))
      == ["Tax rate: $4.14 per $1,000, on a taxable value of $2,600,000."]
  })
}

test "a new taxable value that leaves the rate as it was is a markup, until it's put back" {
  play_in_larkspur(:both_sides, cast => {
    give_value(cast.clerk, "$2,600,000")
    tangerine = issue_for(cast.clerk, 2)
    give_value(cast.clerk, "$2,601,000")
    tab = cast.cora.open_tab("/since/{tangerine}")
    expect tab.count(css(".step")) == 0 and tab.is_visible("Mark up your copy")
    tab.click("Mark up your copy")
    expect markup_rows(tab) == [
      "Tax rate per $1,000, on a taxable value of $2,601,000 (printed as $2,600,000) | All departments | No change | $4.14 | $0",
    ]

    give_value(cast.clerk, "$2,600,000")
    tab.reload()
    expect tab.screen().contains("Your copy is up to date")
      and not tab.is_visible("Mark up your copy")
  })
}

test "with no rate on the copy or today, a new taxable value needs no markup" {
  play_in_larkspur(:spending_only, cast => {
    give_value(cast.clerk, "$2,600,000")
    tangerine = issue_for(cast.clerk, 2)
    give_value(cast.clerk, "$2,601,000")
    expect not cast.cora.open_tab("/since/{tangerine}").is_visible("Mark up your copy")
  })
}

test "a copy with no revenue lacks the rate, even if there was a taxable value then" {
  play_in_larkspur(:spending_only, cast => {
    give_value(cast.clerk, "$2,600,000")
    tangerine = issue_for(cast.clerk, 2)
    _ = cast.ida.send(Server.lines.add(library, "Late fees", 0, "Perhaps", :revenue))
    expect markup_rows(open_markups(cast, tangerine)).last()
      == "Tax rate per $1,000, on a taxable value of $2,600,000 | All departments | New rate | $24.62 | "
  })
}

// ## Where each group of rows begins

test "a heading begins each department's rows on each side, and the totals" {
  play_after_tangerine(:both_sides, cast => {
    revise_both_sides(cast)
    rename(cast.ida, books, "Novels")
    give_value(cast.clerk, "$2,600,000")
    expect groups_shown(open_markups(cast, 1)) == [
      "Roads spending: Spending subtotal",
      "Library spending: Novels (printed as Books)",
      "Roads revenue: Revenue subtotal",
      "Library revenue: Revenue subtotal",
      "Totals: Spending",
    ]
  })
}

test "the headings are left out while the markups are sorted by a column" {
  play_in_larkspur(:spending_only, cast => {
    tangerine = issue_for(cast.clerk, 2)
    revise(cast.hal, salt, 9_000)
    tab = open_markups(cast, tangerine)
    for _ in ["ascending", "descending"] {
      tab.click("Write in")
      expect groups_shown(tab).is_empty() and markup_rows(tab).size == 3
    }

    tab.click("Write in")
    expect groups_shown(tab) == ["Roads: Subtotal", "Totals: Total"]
  })
}

test "a phone has the headings too, each as wide as its rows" {
  set_time_limit(2m)
  play_in_larkspur(:spending_only, cast => {
    tangerine = issue_for(cast.clerk, 2)
    revise(cast.hal, salt, 9_000)
    tab = open_markups(cast, tangerine)
    tab.resize(390, 800)
    width = tab.bounding_box(css("tbody")).width
    expect tab.bounding_boxes(css(".group")).map(it => it.width) == [width, width]
    expect tab.texts(css(".group th")) == ["Roads", "Totals"]
  })
}
