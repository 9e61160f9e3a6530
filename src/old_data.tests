// What earlier releases saved still opens and works. src/testing/old has the data.
import calls { Edit }
import test_tabs { css }
import server/scenarios
import ./budget
import ./lines
import ./packets
import ./people { id_of, Profile }
import ./register
import ./staircase
import ./testing/acts {
  give_value, issue_for, profile_of, rename, rename_department, revise, set_name,
}
import ./testing/larkspur { aid, library, roads, salt }
import ./testing/old/before_direction_check { second_roads, turned_hal }
import ./testing/old/before_revenue { nameless, unseen }
import ./testing/old/scenes { let_in, play_on_old_data }
import ./testing/readers {
  chosen_view, headline, markup_rows, printed_rows, rate_lines, stairs_shown, totals_shown,
}
import ./town { Details }

with scenarios

// ## From when a name could be shared, or have nothing to read

test "a line with no name to read opens with its total, and can be revised and renamed"
    with test_tabs {
  play_on_old_data(:odd_names, clerk => {
    today = clerk.send(Server.budget.today())
    expect today.totals.spending == 14_500.25
    expect today.departments.flat_map(it => it.subtotals).map(it => it.amount) == [10_500.25, 4_000]

    tab = clerk.open_tab("/lines/{nameless}")
    expect tab.texts(css(".history .difference")) == ["+$500.25"]
    tab.click("Revise")
    tab.type("New figure, in dollars", "600")
    tab.type("Why?", "A new quote")
    tab.click("Save")
    tab.click("Rename")
    tab.type("New name", "Sand")
    tab.type("Why?", "It had none")
    tab.click("Save")
    expect tab.texts(css("h1")) == ["Sand"]
    expect clerk.send(Server.register.for_line(nameless)).newest_first
        .map(it => (it.now, it.reason[..]))
      == [(600, "It had none"), (600, "A new quote"), (500.25, unseen)]
  })
}

test "two people who already share a name can both be edited, and both still make entries" {
  play_on_old_data(:odd_names, clerk => {
    for i, who in ["hal", "ida"] {
      was = profile_of(clerk, who)
      expect was.name == "Hal"
      _ = clerk.send(
        Server.people.change(
          id_of(clerk, who),
          Edit.of(was, Profile { ..was, departments: [roads, library] }),
        )
      )
      revise(let_in(clerk, who), salt, if i == 0 { 9_000 } else { 8_000 })
    }

    // Both have signed with it, so whoever gives it up can't have it back.
    set_name(clerk, "ida", "Hal B.")
    expect set_name(clerk, "ida", "Hal") fails e and e.field == "name"
  })
}

test "an edit may leave a name that can't be read as it was" {
  play_on_old_data(:odd_names, clerk => {
    cora = Profile { name: unseen, role: :council }
    _ = clerk.send(
      Server.people.change(id_of(clerk, "cora"), Edit.of(cora, Profile { ..cora, role: :head }))
    )
    was = Details { name: unseen, budget_year: 2028 }
    _ = clerk.send(Server.town.change(Edit.of(was, Details { ..was, budget_year: 2029 })))
    rename_department(clerk, library, unseen, unseen)
    expect clerk.send(Server.packets.printout(issue_for(clerk, 2))).totals.spending == 14_500.25
  })
}

// ## From before there was revenue

test "an old packet prints as it did, and its staircase says that it listed no revenue"
    with test_tabs {
  play_on_old_data(:one_packet, clerk => {
    tab = clerk.open_tab("/")
    expect tab.texts(css(".today > *")) == ["Today's draft comes to", "$15,000"]
    expect tab.texts(css(".packet .count")) == ["Up to date"]
    tab.visit("/since/1")
    expect tab.count(css(".measures, .asides")) == 0
    tab.visit("/packets/1")
    as_issued = tab.screen()
    expect printed_rows(tab) == [
      "Roads $10,000.00", "Salt $10,000.00", "Library $5,000.00", "Books $5,000.00",
      "Total $15,000.00",
    ]

    _ = let_in(clerk, "hal").send(Server.lines.add(roads, "State road aid", 4_000, "New", :revenue))
    tab.reload()
    expect tab.screen() == as_issued

    tab.visit("/since/1")
    listed_none = "Your copy listed no revenue, so its revenue counts as $0."
    expect chosen_view(tab) == ["Spending"] and stairs_shown(tab) == "$15,000.00"
    expect headline(tab)
      == "With no steps, spending is still | $15,000 | Revenue has 1 change. {listed_none}"
    tab.click("Taxes")
    expect stairs_shown(tab) == "$15,000.00 | 1 | −$4,000 | New total $11,000.00"
    expect tab.texts(css(".asides")) == [listed_none]
    tab.click("Revenue")
    expect stairs_shown(tab) == "$0.00 | 1 | +$4,000 | New total $4,000.00"
    expect tab.texts(css(".asides")) == ["Spending has no changes. {listed_none}"]

    tab.click("Mark up your copy")
    expect markup_rows(tab) == [
      "Revenue subtotal | Roads | New subtotal | $4,000.00 | +$4,000",
      "State road aid Revenue | Roads | New line | $4,000.00 | +$4,000",
      "Revenue | All departments | New total | $4,000.00 | ",
      "To be raised by taxes | All departments | New total | $11,000.00 | ",
    ]
  })
}

test "an old sample gains no revenue, and its first real entry still holds a name" {
  play_on_old_data(:sample, clerk => {
    stairs = clerk.send(Server.staircase.since(2))
    expect not stairs.has_revenue
    expect (stairs.printed, stairs.steps.size, stairs.today) == (3_056_457.48, 16, 3_061_873.33)

    expect clerk.send(Server.people.invite("pat@example.com", Profile {
      name: "Finance clerk",
      role: :council,
    })) fails e and e.field == "name"

    clerk.send(Server.people.invite("sam@example.com", Profile { name: "Sam", role: :council }))
  })
}

// ## From before there was a rate

test "an old sample with revenue has the same figures and no rate, until the clerk gives a value"
    with test_tabs {
  play_on_old_data(:sample_with_revenue, clerk => {
    tab = clerk.open_tab("/")
    expect totals_shown(tab)[1..]
      == ["Spending $3,063,873.33", "Revenue $608,200.00", "To be raised by taxes $2,455,673.33"]
    expect rate_lines(tab).is_empty()

    give_value(clerk, "$186,400,000")
    tab.reload()
    expect tab.texts(css(".tax-rate strong")) == ["$13.18"]
    tab.visit("/packets/4")
    expect totals_shown(tab, ".closing")[3] == "To be raised by taxes $2,442,290.68"
    expect rate_lines(tab).is_empty()
  })
}

// ## From before names were checked for direction controls

test "such names open with the same figures, and can be kept or replaced" {
  play_on_old_data(:turned_names, clerk => {
    totals = clerk.send(Server.budget.today()).totals
    expect (totals.spending, totals.revenue) == (96_000, 4_250.50)

    hal = let_in(clerk, "hal")
    revise(hal, aid, 4_100)
    expect rename(hal, aid, "Aid\u{202e}") fails e and e.message == "That's already its name."
    expect rename(hal, aid, "State aid") succeeds
    expect set_name(clerk, "clerk", turned_hal) succeeds
  })
}

test "a department's name may be left as it was, though it now counts as another's" {
  play_on_old_data(:turned_names, clerk => {
    expect rename_department(clerk, roads, "Roads", "Roads") succeeds
    expect rename_department(clerk, second_roads, "Roads\u{2800}", "Roads\u{2800}") succeeds
    expect rename_department(clerk, second_roads, "Roads\u{2800}", "Roads") fails e
      and e.field == "name"
  })
}
