import tasks
import test_tabs { BrowserTab, css }
import server/scenarios { anonymous, becomes_true, kill, start, wait }
import ./budget
import ./testing/acts { figure_of, revise }
import ./testing/larkspur { books, library, play_in_larkspur, roads, salt }

with scenarios

test "a head revises their own line, and the clerk any line" {
  play_in_larkspur(:spending_only, cast => {
    revise(cast.hal, salt, 12_500.25)
    revise(cast.clerk, books, 3_000)
    today = cast.cora.send(Server.budget.today())
    expect today.departments.flat_map(it => it.subtotals).map(it => it.amount) == [62_500.25, 3_000]
    expect today.totals.spending == 65_500.25
  })
}

test "the server refuses just those whom the page offers no button" {
  play_in_larkspur(:spending_only, cast => {
    for (person, may) in [
      (cast.clerk, true),
      (cast.hal, true),
      (cast.ida, false),
      (cast.cora, false),
    ] {
      expect person.send(Server.budget.today()).departments[0].may_revise == may
      if may { continue }
      seen = Seen.of(figure_of(person, salt))
      expect person.send(Server.lines.revise(seen, 1, "Mine")) fails e and e.kind is :forbidden
      expect person.send(Server.lines.rename(seen, "Sand", "Mine")) fails e and e.kind is :forbidden
      expect person.send(Server.lines.add(roads, "Sand", 1, "Mine")) fails e
        and e.kind is :forbidden
    }

    expect anonymous().send(Server.budget.today()) fails e and e.kind is :signed_out
  })
}

test "a revision from an old screen is refused with the new figure" {
  play_in_larkspur(:spending_only, cast => {
    seen = Seen.of(figure_of(cast.hal, salt))
    revise(cast.clerk, salt, 11_000)
    expect cast.hal.send(Server.lines.revise(seen, 9_000, "Mild winter")) fails e
      and e.message.contains("it's now $11,000")

    // Putting the amount back doesn't make that screen current.
    revise(cast.clerk, salt, 10_000)
    expect cast.hal.send(Server.lines.revise(seen, 9_000, "Mild winter")) fails e
      and e.code == "changed_elsewhere"
  })
}

test "of four revisions of one figure at once, exactly one is saved" {
  play_in_larkspur(:spending_only, cast => {
    simulate(only: [], () => {
      seen = Seen.of(figure_of(cast.hal, salt))
      authors = [copy cast.hal, copy cast.clerk, copy cast.hal, copy cast.clerk]
      amounts: List<Amount> = [100, 200, 300, 400]
      replies =
        tasks.map_index(4, i => authors[i].post_call(Server.lines.revise(seen, amounts[i], "Ice")))
      expect replies.count(reply => reply.status() == 200) == 1
      winner = replies.find_where(reply => reply.status() == 200) else never
      expect figure_of(cast.cora, salt)
        == Figure { line: salt, amount: amounts[winner], last_entry: 4 }
    })
  })
}

test "a revision is saved once, even if the server crashes or its disk fails" {
  play_in_larkspur(:spending_only, cast => {
    hal = cast.hal.with_header("idempotency-key", "one-press")
    revision = Server.lines.revise(Seen.of(figure_of(cast.hal, salt)), 12_000, "Ice")
    _ = simulate(() => hal.post_call(revision))
    hal.send(revision)
    kill()
    start([])
    expect figure_of(cast.cora, salt) == Figure { line: salt, amount: 12_000, last_entry: 4 }
  })
}

test "an entry that makes no sense is refused in plain words" {
  play_in_larkspur(:spending_only, cast => {
    (hal, seen) = (copy cast.hal, Seen.of(figure_of(cast.hal, salt)))
    expect hal.send(Server.lines.revise(seen, 10_000, "Ice")) fails e
      and e.message == "The line is already $10,000."
    expect hal.send(Server.lines.revise(seen, 9_000, "Oops", some(each(0, 2, 99)))) fails e
      and e.message == "That entry isn't for this line."
    expect hal.send(Server.lines.rename(seen, "paving", "Oops")) fails e and e.field == "name"
    expect hal.send(Server.lines.add(roads, "SALT", 1, "Oops")) fails e and e.field == "name"
    expect cast.clerk.send(Server.lines.add(9, "Sand", 1, "Oops")) fails e and e.kind is :not_found
    _ = cast.ida.send(Server.lines.add(library, "Salt", 1, "For the steps"))
  })
}

test "a line can't be entered twice by way of an extra space" {
  play_in_larkspur(:spending_only, cast => {
    _ = cast.hal.send(Server.lines.add(roads, "Snow plow", 80_000, "Ours is worn out"))
    expect cast.clerk.send(Server.lines.add(roads, "Snow  plow", 80_000, "Hal asked")) fails e
      and e.message == "This department already has a line with that name."
  })
}

// ## Through the page

fn fill_in(tab: BrowserTab, amount: Str, reason: Str) {
  tab.click("Revise")
  tab.type("New figure, in dollars", amount)
  tab.type("Why?", reason)
}

test "a head revises a line, and is told what's wrong until it's right" with test_tabs {
  play_in_larkspur(:spending_only, cast => {
    tab = cast.hal.open_tab("/lines/{salt}")
    fill_in(tab, "12,50", " ")
    tab.click("Save")
    expect tab.is_visible("Give a reason, in up to 400 characters.")
    tab.type("Why?", "The bid came in high")
    tab.click("Save")
    expect tab.is_visible("Enter dollars and cents, such as 12,500 or 12,500.75.")
    tab.type("New figure, in dollars", "$12,500.75")
    expect tab.is_visible("That's $2,500.75 more than now.")
    tab.click("Save")

    expect tab.count(css("dialog")) == 0 and tab.is_visible("To the cent, that's $12,500.75.")
    expect tab.texts(css(".history .difference")) == ["+$2,500.75", "+$10,000"]
  })
}

test "the later of two people is shown the new figure, and asked again" with test_tabs {
  play_in_larkspur(:spending_only, cast => {
    (first, later) = (cast.clerk.open_tab("/lines/{salt}"), cast.hal.open_tab("/lines/{salt}"))
    fill_in(first, "11000", "The state's price")
    fill_in(later, "9000", "A mild winter")

    // Either Hal's press is overtaken on its way, or his page hears of the change before he
    // presses.
    if each(true, false) {
      later.set_network(:late_request(2s))
      later.click("Save")
      first.click("Save")
      later.set_network(:ok)
      wait(10s)
    } else {
      first.click("Save")
      expect becomes_true(15s, () => later.count(css(".newer")) == 1)
      later.click("Save")
    }

    expect later.has_text(css(".newer"), "Finance clerk changed this line while you were working.")
    expect later.texts(css(".newer strong")) == ["$11,000"]
    expect later.is_visible("That's $2,000 less than now.")
    expect later.has_text(css("dialog"), "Yours hasn't been saved. Do you still want it?")
    expect figure_of(cast.cora, salt).amount == 11_000

    later.click("Save")
    expect later.texts(css(".history .difference")) == ["−$2,000", "+$1,000", "+$10,000"]
  })
}

test "a rename from an old screen shows the new figure, and then leaves it alone" with test_tabs {
  play_in_larkspur(:spending_only, cast => {
    tab = cast.hal.open_tab("/lines/{salt}")
    tab.click("Rename")
    tab.type("New name", "Salt and sand")
    tab.type("Why?", "It's both")
    tab.set_network(:late_request(2s))
    tab.click("Save")
    revise(cast.clerk, salt, 11_000)
    tab.set_network(:ok)
    wait(10s)

    expect tab.texts(css(".newer strong")) == ["$11,000"]
    expect tab.has_text(css("dialog"), "Yours hasn't been saved. Do you still want it?")
    expect figure_of(cast.cora, salt) == Figure { line: salt, amount: 11_000, last_entry: 4 }

    tab.click("Save")
    expect tab.texts(css("h1")) == ["Salt and sand"]
    expect figure_of(cast.cora, salt) == Figure { line: salt, amount: 11_000, last_entry: 5 }
  })
}

test "a revision is made once, whatever the network does" with test_tabs {
  play_in_larkspur(:spending_only, cast => {
    tab = cast.hal.open_tab("/lines/{salt}")
    fill_in(tab, "9000", "A mild winter")
    tab.set_network(each(:lost_request(1), :lost_reply(1), :repeat(5s)))
    tab.click("Save")
    wait(45s)
    expect tab.count(css("dialog")) == 0
    expect tab.texts(css(".history .difference")) == ["−$1,000", "+$10,000"]
  })
}

test "a mistake is corrected and a line renamed, and the old entries stay in view" with test_tabs {
  play_in_larkspur(:spending_only, cast => {
    revise(cast.hal, salt, 120_000)
    tab = cast.hal.open_tab("/lines/{salt}")
    tab.click("Correct entry 4")
    tab.type("New figure, in dollars", "12000")
    tab.type("What was wrong?", "An extra zero")
    tab.click("Save")
    tab.click("Rename")
    tab.type("New name", "Salt and sand")
    tab.type("Why?", "It's both")
    tab.click("Save")

    expect tab.texts(css("h1")) == ["Salt and sand"]
    expect tab.texts(css(".history .what")) == [
      "This used to be called “Salt”. It's still $12,000.",
      "Corrected from $120,000 to $12,000.",
      "Went up from $10,000 to $120,000.",
      "A new line, at $10,000.",
    ]
    expect tab.texts(css(".history small"))
      == ["Entry 6", "Entry 5, correcting entry 4", "Entry 4, corrected by entry 5", "Entry 1"]
  })
}

test "a council member or another head reads a line, and has no buttons" with test_tabs {
  play_in_larkspur(:spending_only, cast => {
    for reader in [copy cast.cora, copy cast.ida] {
      tab = reader.open_tab("/lines/{salt}")
      expect tab.texts(css(".today .big-figure")) == ["$10,000"]
      expect tab.count(css("main button")) == 0
    }
  })
}
