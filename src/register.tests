import calls { Edit, Seen }
import test_tabs { css, role }
import server/scenarios
import ./lines
import ./people { id_of, Profile }
import ./testing/acts { figure_of, rename, revise }
import ./testing/larkspur { books, paving, play_in_larkspur, roads, salt }

with scenarios

test "a correction leaves the mistake in the register, and each points to the other" {
  play_in_larkspur(:spending_only, cast => {
    revise(cast.hal, salt, 120_000, "Price rise")
    revise(cast.ida, books, 4_100)
    cast.clerk.send(
      Server.lines.revise(Seen.of(figure_of(cast.clerk, salt)), 12_000, "Extra zero", 4)
    )

    history = cast.cora.send(Server.register.for_line(salt)).newest_first
    expect history.map(it => (it.number, it.author, it.was, it.now, it.reason)) == [
      (6, "Finance clerk", 120_000, 12_000, "Extra zero"),
      (4, "Hal", 10_000, 120_000, "Price rise"),
      (1, "Hal", 0, 10_000, "As last year"),
    ]
    expect history.map(it => it.kind) == [:corrected(4), :revised, :added]
    expect history.map(it => it.corrected_by) == [none, some(6), none]
  })
}

test "an entry keeps the names that its author and its line had then" {
  play_in_larkspur(:spending_only, cast => {
    was = Profile { name: "Ida", role: :head, departments: [2] }
    marriage = Edit.of(was, Profile { ..was, name: "Ida Ng" })
    _ = cast.clerk.send(Server.people.change(id_of(cast.clerk, "Ida"), marriage))
    cast.ida.send(
      Server.lines.rename(Seen.of(figure_of(cast.ida, books)), "Books and films", "Clearer")
    )

    newest = cast.cora.send(Server.register.newest_first())[..2]
    expect newest.map(it => (it.author, it.line_name, it.difference))
      == [("Ida Ng", "Books and films", 0), ("Ida", "Books", 4_000.50)]
  })
}

test "the register lists every entry, newest first, and finds one by its reason" with test_tabs {
  play_in_larkspur(:spending_only, cast => {
    revise(cast.clerk, salt, 9_999.99, "A rounding slip")
    tab = cast.cora.open_tab("/register")
    expect tab.texts(css("tbody a")) == ["Salt", "Books", "Paving", "Salt"]
    expect tab.texts(css("tbody strong")) == ["−$0.01", "+$4,000.50", "+$50,000", "+$10,000"]
    expect tab.has_text(css("tbody tr:first-child"), "Finance clerk")

    tab.type("Search", "mill road")
    scenarios.wait(1s)
    expect tab.texts(css("tbody a")) == ["Paving"]
  })
}

test "the register finds an entry by a figure or an old name that its row shows" with test_tabs {
  play_in_larkspur(:spending_only, cast => {
    revise(cast.hal, salt, 12_600.25)
    rename(cast.hal, paving, "Asphalt")
    tab = cast.cora.open_tab("/register")
    searches: List<(Text, List<Text>)> = [
      ("12,600", ["Salt"]),
      ("$12,600.25", ["Salt"]),
      ("12600.25", ["Salt"]),
      ("+$2,600.25", ["Salt"]),
      ("$10,000", ["Salt", "Salt"]),
      ("Paving", ["Asphalt", "Paving"]),
      ("$12,700", []),
    ]

    for (typed, found) in searches {
      tab.type("Search", typed)
      scenarios.wait(1s)
      expect tab.texts(css("tbody a")) == found
    }
  })
}

test "the register sorts changes by their amounts, and filters by department" with test_tabs {
  play_in_larkspur(:spending_only, cast => {
    revise(cast.hal, salt, 9_000)
    tab = cast.cora.open_tab("/register")
    tab.click("Change")
    expect tab.texts(css("tbody strong")) == ["−$1,000", "+$4,000.50", "+$10,000", "+$50,000"]
    tab.click("Filter by Department")
    tab.click("Library")
    expect tab.texts(css("tbody a")) == ["Books"]
  })
}

test "the register finds a name that's written right to left, and filters by author"
    with test_tabs {
  play_in_larkspur(:both_sides, cast => {
    _ = cast.hal.send(Server.lines.add(roads, "מלח", 300, "For the bridge"))
    tab = cast.cora.open_tab("/register")
    tab.type("Search", "מלח")
    scenarios.wait(1s)
    expect tab.texts(css("tbody a")) == ["\u{2068}מלח\u{2069}"]
    expect tab.texts(css("tbody strong")) == ["+$300"]

    tab.type("Search", "")
    scenarios.wait(1s)
    tab.click("Filter by Who")
    tab.click(role(:checkbox, "Ida"))
    expect tab.texts(css("tbody a")) == ["Books", "Late fees"]
  })
}
