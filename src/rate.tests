// The tax rate, wherever it's shown.
import calls { Edit }
import test_tabs { BrowserTab, css }
import server/scenarios { becomes_true, kill, start, wait }
import ./lines
import ./packets
import ./register
import ./testing/acts { give_value, issue_for, rename_department, revise }
import ./testing/larkspur { aid, library, open_markups, play_in_larkspur, roads, salt }
import ./testing/readers { headline, markup_rows, rate_lines, totals_shown }
import ./town { Details }

with scenarios, test_tabs

const usual_line = "Tax rate: $4.14 per $1,000, on a taxable value of $2,600,000."

// Each rate on the screen as it is now.
fn rates(tab: BrowserTab) -> List<Text> {
  tab.reload()
  tab.texts(css(".tax-rate strong"))
}

test "the rate is under the three totals for as long as there's a taxable value" {
  play_in_larkspur(:both_sides, cast => {
    (reader, address) = each((cast.cora, "/"), (cast.cora, "/budget"), (cast.clerk, "/packets"))
    tab = reader.open_tab(address)
    without_rate = tab.screen()
    expect not without_rate.contains("Tax rate")

    give_value(cast.clerk, "$2,600,000")
    expect becomes_true(15s, () => rate_lines(tab) == [usual_line])
    expect totals_shown(tab)[0] == "To be raised by taxes, about $10,700"
    expect cast.cora.send(Server.register.newest_first()).size == 4

    give_value(cast.clerk, "")
    expect becomes_true(15s, () => tab.screen() == without_rate)
  })
}

test "the rate is rounded up, from the least taxable value to the greatest" {
  play_in_larkspur(:both_sides, cast => {
    tab = cast.cora.open_tab("/")
    give_value(cast.clerk, "1074950")
    expect rates(tab) == ["$10.00"]
    revise(cast.hal, salt, 10_000.01)
    expect rates(tab) == ["$10.01"]
    give_value(cast.clerk, "$1")
    expect rates(tab) == ["$10,749,510.00"]
    give_value(cast.clerk, "$999,999,999,999")
    expect rates(tab) == ["$0.01"]
  })
}

test "the rate is $0.00 with nothing to raise, or with money left over" {
  play_in_larkspur(:both_sides, cast => {
    give_value(cast.clerk, "$2,600,000")
    revise(cast.hal, aid, each(14_749.50, 40_000))
    expect rates(cast.cora.open_tab("/")) == ["$0.00"]
  })
}

test "the taxable value outlasts a new name for the town, and a restart" {
  play_in_larkspur(:both_sides, cast => {
    give_value(cast.clerk, "$2,600,000")
    was = Details { name: "Larkspur", budget_year: 2028 }
    _ = cast.clerk.send(Server.town.change(Edit.of(was, Details { ..was, name: "Lark" })))
    kill()
    start([])
    expect rate_lines(cast.cora.open_tab("/")) == [usual_line]
  })
}

test "there's no rate until there's a revenue line, even one of $0" {
  play_in_larkspur(:salt_only, cast => {
    (clerk, hal) = (copy cast.clerk, copy cast.hal)
    _ = clerk.send(Server.lines.add(library, "Books", 5_000, "As last year"))
    give_value(clerk, "$2,600,000")
    tangerine = issue_for(clerk, 2)
    tab = clerk.open_tab(each("/", "/budget", "/packets"))
    expect tab.has_text(css("main"), "$15,000") and not tab.has_text(css("main"), "Tax")

    _ = hal.send(Server.lines.add(roads, "State road aid", 0, "Perhaps", :revenue))
    expect rates(tab) == ["$5.77"]
    expect rates(clerk.open_tab("/packets/{tangerine}")).is_empty()
  })
}

// ## Packets

test "a packet has the rate on its cover and at its end, whatever the value is later" {
  play_in_larkspur(:both_sides, cast => {
    tangerine = issue_for(cast.clerk, 2)
    give_value(cast.clerk, "$2,600,000")
    tab = cast.cora.open_tab("/packets/{issue_for(cast.clerk, 9)}")
    expect tab.texts(css(".cover .tax-rate")) == [usual_line]
    expect tab.texts(css(".closing .tax-rate")) == [usual_line]

    as_issued = tab.screen()
    revise(cast.hal, salt, 12_000)
    for typed in ["", "$3,000,000"] {
      give_value(cast.clerk, typed)
      tab.reload()
      expect tab.screen() == as_issued
    }

    expect rates(cast.cora.open_tab("/packets/{tangerine}")).is_empty()
  })
}

test "a packet isn't issued with a rate that the clerk hasn't seen" {
  play_in_larkspur(:both_sides, cast => {
    give_value(cast.clerk, "$2,600,000")
    tab = cast.clerk.open_tab("/packets")
    tab.type("Date of the meeting", "2027-03-09")
    tab.click("Issue the packet")
    give_value(cast.clerk, "$3,000,000")
    wait(10s)
    tab.click("Issue it")
    expect cast.cora.send(Server.packets.shelf()).newest_first.is_empty()
    expect tab.has_text(css("main"), "has changed since")

    tab.click("Issue the packet")
    tab.click("Issue it")
    expect rates(tab) == ["$3.59", "$3.59"]
  })
}

test "a packet with another taxable value isn't called up to date, or fit to reprint" {
  (printed, today, notice) = each(
    ("2600000", "3000000", "The taxable value is now $3,000,000. Your copy says $2,600,000."),
    ("2600000", "2600001", "The taxable value is now $2,600,001. Your copy says $2,600,000."),
    ("", "2600000", "The taxable value is now $2,600,000. Your copy has none."),
    ("2600000", "", "There's now no taxable value, and so no tax rate. Your copy says $2,600,000."),
  )
  play_in_larkspur(:both_sides, cast => {
    give_value(cast.clerk, printed)
    _ = issue_for(cast.clerk, 2)
    give_value(cast.clerk, today)
    office = cast.clerk.open_tab("/packets")
    expect office.is_visible("Taxable value changed since Tangerine")
    expect not office.screen().contains("reprint")

    tab = cast.cora.open_tab("/")
    expect tab.texts(css(".packet .count")) == ["Taxable value changed since"]
    tab.click(css(".paper-tangerine"))
    expect headline(tab) == "With no steps, what's to be raised by taxes is still about | $10,700"
    expect tab.texts(css(".unrecorded p")) == [notice] and tab.count(css(".step")) == 0

    give_value(cast.clerk, printed)
    tab.reload()
    expect tab.count(css(".unrecorded")) == 0 and tab.screen().contains("Your copy is up to date")
  })
}

test "a new taxable value is told after a new heading, and named on the tile until it's put back" {
  play_in_larkspur(:both_sides, cast => {
    give_value(cast.clerk, "$2,600,000")
    tangerine = issue_for(cast.clerk, 2)
    rename_department(cast.clerk, roads, "Roads", "Highways")
    give_value(cast.clerk, "$3,000,000")
    tab = cast.cora.open_tab("/")
    expect tab.texts(css(".packet .count")) == ["Taxable value changed since"]

    tab.click(css(".paper-tangerine"))
    renamed = "The department that your copy calls “Roads” is now “Highways”."
    expect tab.texts(css(".unrecorded p"))
      == [renamed, "The taxable value is now $3,000,000. Your copy says $2,600,000."]
    expect markup_rows(open_markups(cast, tangerine)) == [
      "Tax rate per $1,000, on a taxable value of $3,000,000 (printed as $2,600,000) | All departments | $4.14 | $3.59 | −$0.55",
    ]

    give_value(cast.clerk, "2600000")
    tab.visit("/")
    expect tab.texts(css(".packet .count")) == ["New headings since"]
    tab.click(css(".paper-tangerine"))
    expect tab.texts(css(".unrecorded p")) == [renamed]
    expect not tab.is_visible("Mark up your copy")
  })
}

test "a packet with no revenue stays up to date, whatever the taxable value is" {
  play_in_larkspur(:spending_only, cast => {
    _ = issue_for(cast.clerk, 2)
    give_value(cast.clerk, "$2,600,000")
    tab = cast.cora.open_tab("/since/1")
    expect tab.is_visible("Nothing has changed. Your copy is up to date, at about")
    expect tab.count(css(".unrecorded")) == 0
  })
}

// ## At the extremes

test "the rate is exact in a browser, with more cents than a float can count" {
  set_time_limit(2m)
  play_in_larkspur(:both_sides, cast => {
    for n in 1..=101 {
      _ = cast.hal.send(Server.lines.add(roads, "Bridge {n}", 999_999_999.99, "The largest"))
    }

    give_value(cast.clerk, "$1")
    tab = cast.cora.open_tab("/")
    tab.resize(390, 800)
    expect rates(tab) == ["$101,000,010,748,490.00"] and not tab.overflows_horizontally(css("html"))
    give_value(cast.clerk, "$3")
    expect rates(tab) == ["$33,666,670,249,496.67"]
  })
}
