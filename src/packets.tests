import calls { Edit }
import tasks
import test_tabs { css }
import server/scenarios { kill, start, wait }
import ./account { signed_in }
import ./lines
import ./testing/acts { figure_of, issue_for, march, rename_department, revise, standing_of }
import ./testing/larkspur { library, paving, play_in_larkspur, play_in_new_town, roads, salt }

with scenarios

test "a packet holds the draft as it stood, whatever happens later" {
  play_in_larkspur(:spending_only, cast => {
    _ = cast.hal.send(Server.lines.add(roads, "Signs", 99.50, "Two were stolen"))
    first = issue_for(cast.clerk, 2)
    as_issued = cast.cora.send(Server.packets.printout(first))
    expect as_issued.name == "Tangerine" and as_issued.totals.spending == 64_100
    expect as_issued.spending.map(it => (it.name, it.total, it.lines.size))
      == [("Roads", 60_099.50, 3), ("Library", 4_000.50, 1)]

    revise(cast.hal, salt, 1)
    cast.hal.send(Server.lines.rename(Seen.of(figure_of(cast.hal, paving)), "Asphalt", "Clearer"))
    _ = cast.ida.send(Server.lines.add(library, "Films", 500, "By request"))
    _ = cast.clerk.send(Server.town.rename_department(roads, Edit.of("Roads", "Highways")))
    was = town.Details { name: "Larkspur", budget_year: 2028 }
    _ = cast.clerk.send(Server.town.change(Edit.of(was, town.Details {
      name: "Lark",
      budget_year: 2029,
    })))

    _ = issue_for(cast.clerk, 9)
    kill()
    start([])
    expect cast.cora.send(Server.packets.printout(first)) == as_issued
    expect cast.cora.send(Server.packets.shelf()).newest_first
        .map(it => (it.name, it.totals.spending, it.changes_since))
      == [("Bluebird", 54_601, 0), ("Tangerine", 64_100, 3)]
  })
}

test "a packet isn't issued with a revision that the clerk hasn't seen" {
  play_in_larkspur(:spending_only, cast => {
    seen = standing_of(cast.clerk)
    revise(cast.hal, salt, 99_000)
    expect cast.clerk.send(Server.packets.issue(seen, march(2))) fails e
      and e.message.contains("no packet was issued")
  })
}

test "two presses at once issue one packet" {
  play_in_larkspur(:spending_only, cast => {
    simulate(only: [], () => {
      issuing = Server.packets.issue(standing_of(cast.clerk), march(2))
      replies = tasks.map_index(2, _ => cast.clerk.post_call(issuing))
      expect replies.map(reply => reply.status()).sorted() == [200, 400]
      expect cast.cora.send(Server.packets.shelf()).newest_first.size == 1
    })
  })
}

test "a packet can be for tonight's meeting, but not for one that has passed or is years away" {
  play_in_larkspur(:spending_only, cast => {
    wait(18h)  // It's now March 2 in UTC, and the evening of March 1 in America.
    _ = issue_for(cast.clerk, 1)
    wait(12h)
    expect issue_for(cast.clerk, 1) fails e and e.message == "That date has already passed."
    mistyped = time.Date.of(2072, 3, 9) else never
    expect cast.clerk.send(Server.packets.issue(standing_of(cast.clerk), mistyped)) fails e
      and e.message == "That's more than a year away."

    // It's March 2 everywhere by now, and 2028 has a leap day.
    (last_day, too_late) =
      (time.Date.of(2028, 3, 2) else never, time.Date.of(2028, 3, 3) else never)
    expect cast.clerk.send(Server.packets.issue(standing_of(cast.clerk), too_late)) fails e
      and e.message == "That's more than a year away."
    expect cast.clerk.send(Server.packets.issue(standing_of(cast.clerk), last_day)) == 2
  })
}

test "an empty draft can't be issued" {
  play_in_new_town(() => {
    expect issue_for(signed_in("clerk"), 2) fails e
      and e.message == "There are no lines to print yet."
  })
}

// ## Through the page

test "the first screen has each packet in its color, newest first, and today's total"
    with test_tabs {
  play_in_larkspur(:spending_only, cast => {
    tab = cast.cora.open_tab("/")
    expect tab.has_text(css("main"), "No packet has been issued yet.")
    _ = issue_for(cast.clerk, 2)
    revise(cast.hal, salt, 1_200_000)
    _ = issue_for(cast.clerk, 9)
    tab.reload()

    expect tab.texts(css(".packet strong")) == ["Bluebird", "Tangerine"]
    expect tab.texts(css(".packet .count")) == ["Up to date", "1 change since"]
    expect tab.has_text(css(".packet[href='/since/1']"), "Mar 2 meeting")
    expect tab.texts(css(".paper-tangerine strong")) == ["Tangerine"]
    expect tab.texts(css(".today .big-figure")) == ["$1.25 million"]
    expect tab.is_visible("To the cent, that's $1,254,000.50.")
  })
}

test "the clerk issues a packet, and gets it ready to print" with test_tabs {
  play_in_larkspur(:spending_only, cast => {
    _ = issue_for(cast.clerk, 2)
    revise(cast.hal, salt, 12_000.25)
    tab = cast.clerk.open_tab("/packets")
    expect tab.texts(css(".preview > *"))
      == ["Next up", "Bluebird", "$66,000.75", "1 change since Tangerine"]

    tab.type("Date of the meeting", "2027-02-09")
    tab.type("A note for the cover, if you like", "Bring a pencil")
    tab.click("Issue the packet")
    tab.click("Issue it")
    expect tab.is_visible("That date has already passed.")
    tab.type("Date of the meeting", "2027-03-09")
    tab.click("Issue the packet")
    tab.click("Issue it")

    revise(cast.hal, salt, 1)
    tab.reload()
    expect tab.texts(css("h1")) == ["The Bluebird packet"] and tab.is_visible("“Bring a pencil”")
    expect tab.texts(css(".cover .big-figure")) == ["$66,000"]
    expect tab.is_visible("To the cent, that's $66,000.75.")
    expect tab.is_visible("For the meeting on Tuesday, March 9, 2027")
    expect tab.is_visible("Larkspur's draft budget for 2028")
    expect tab.is_visible("Issued by Finance clerk on March 1, 2027")
    expect tab.texts(css(".line span")).chunks(2).map(cells => cells.join(" ")) == [
      "Roads $62,000.25", "Salt $12,000.25", "Paving $50,000.00",
      "Library $4,000.50", "Books $4,000.50", "Total $66,000.75",
    ]

    reader = cast.cora.open_tab("/packets")
    expect reader.texts(css(".issued strong")) == ["$66,000.75", "$64,000.50"]
    expect reader.count(css("main form")) == 0
  })
}

test "the clerk is asked again if a revision comes in while she's confirming" with test_tabs {
  play_in_larkspur(:spending_only, cast => {
    tab = cast.clerk.open_tab("/packets")
    tab.type("Date of the meeting", "2027-03-09")
    tab.click("Issue the packet")
    revise(cast.hal, salt, 99_000)
    wait(10s)
    tab.click("Issue it")
    expect cast.cora.send(Server.packets.shelf()).newest_first.is_empty()
    expect tab.has_text(css("main"), "has changed since")

    tab.click("Issue the packet")
    expect tab.has_text(css("dialog"), "It will show $153,000.50")
    tab.click("Issue it")
    expect tab.address() == "/packets/1"
  })
}

test "a packet with an old heading isn't called up to date, or fit to reprint" with test_tabs {
  play_in_larkspur(:spending_only, cast => {
    _ = issue_for(cast.clerk, 2)
    was = town.Details { name: "Larkspur", budget_year: 2028 }
    heading = each("year", "town", "department")
    if heading == "department" {
      rename_department(cast.clerk, roads, "Roads", "Highways")
    } else {
      now = if heading == "year" {
        town.Details { ..was, budget_year: 2029 }
      } else {
        town.Details { ..was, name: "Lark" }
      }

      _ = cast.clerk.send(Server.town.change(Edit.of(was, now)))
    }

    office = cast.clerk.open_tab("/packets")
    expect office.texts(css(".preview > *"))
      == ["Next up", "Bluebird", "$64,000.50", "New headings since Tangerine"]
    expect office.texts(css(".issued .figures a")) == ["New headings since"]

    tab = cast.cora.open_tab("/")
    expect tab.texts(css(".packet .count")) == ["New headings since"]
    tab.click(css(".paper-tangerine"))
    expect tab.texts(css(".verdict p")) == ["No figure has changed. The total is still about"]

    _ = issue_for(cast.clerk, 9)
    office.reload()
    expect office.is_visible("Nothing has changed since Bluebird, so you could reprint that.")
    tab.visit("/")
    expect tab.texts(css(".packet .count")) == ["Up to date", "New headings since"]
  })
}
