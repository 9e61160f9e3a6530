import calls { Edit, Seen }
import test_tabs { BrowserTab, css }
import server/scenarios { becomes_true }
import ../share/money { Amount }
import ./lines
import ./testing/acts { figure_of, issue_for, rename, rename_department, revise }
import ./testing/larkspur { books, library, paving, play_in_larkspur, roads, salt, three_changes }
import ./testing/readers { stairs_shown }
import ./town

with scenarios

test "each packet has its own staircase, up to the same total" {
  play_in_larkspur(:spending_only, cast => {
    tangerine = issue_for(cast.clerk, 2)
    revise(cast.hal, salt, 12_000.10)
    revise(cast.ida, books, 3_500)
    bluebird = issue_for(cast.clerk, 9)
    _ = cast.ida.send(Server.lines.add(library, "Films", 0.01, "A start"))

    long = cast.cora.send(Server.staircase.since(tangerine))
    expect long.printed == 64_000.50 and long.today == 65_500.11
    expect long.steps.map(it => (it.change.author, it.difference, it.total_after))
      == [("Hal", 2_000.10, 66_000.60), ("Ida", -500.50, 65_500.10), ("Ida", 0.01, 65_500.11)]
    expect long.later_packets.map(it => it.name) == ["Bluebird"]

    short = cast.cora.send(Server.staircase.since(bluebird))
    expect short.printed == 65_500.10 and short.today == 65_500.11
    expect short.steps.map(it => it.change.line_name) == ["Films"]
      and short.later_packets.is_empty()
    expect cast.cora.send(Server.staircase.since(3)) fails e and e.kind is :not_found
  })
}

test "a change that was undone is two steps, and nothing to mark up" {
  play_in_larkspur(:spending_only, cast => {
    packet = issue_for(cast.clerk, 2)
    revise(cast.hal, salt, 99_000)
    revise(cast.hal, salt, 10_000)
    rename(cast.hal, paving, "Asphalt")

    stairs = cast.cora.send(Server.staircase.since(packet))
    expect stairs.steps.map(it => it.difference) == [89_000, -89_000, 0]
    expect stairs.markups.map(it => (it.printed_name, it.name)) == [(some("Paving"), "Asphalt")]
  })
}

type OneOfThree = Int where 1 <= it <= 3
type Move = set(line: OneOfThree, amount: Amount) | issue

test "the steps and the markups add up, through any revisions and packets" (moves: [Move; 8]) {
  set_time_limit(2m)
  play_in_larkspur(:spending_only, cast => {
    var amounts: List<Usd> = [10_000, 50_000, 4_000.50], printed_totals = List<Usd>()
    for move in moves {
      match move {
        :set(line, amount) => {
          if amount != amounts[line - 1] { revise(cast.clerk, line, amount) }
          amounts[line - 1] = amount
        }
        :issue => {
          _ = issue_for(cast.clerk, 2)
          printed_totals.push(amounts.sum(it => it))
        }
      }
    }

    for i, printed in printed_totals {
      stairs = cast.cora.send(Server.staircase.since(i + 1))
      expect stairs.printed == printed and stairs.today == amounts.sum(it => it)
      expect printed + stairs.steps.sum(it => it.difference) == stairs.today
      expect printed + stairs.markups.sum(it => it.difference) == stairs.today
    }
  })
}

// ## Through the page

test "a member taps their color, and reads who changed what, when and why" with test_tabs {
  play_in_larkspur(:spending_only, cast => {
    three_changes(cast)
    tab = cast.cora.open_tab("/")
    tab.click(css(".paper-tangerine"))

    expect tab.texts(css(".verdict p")) == ["After 3 changes, the budget is up by about"]
    expect tab.texts(css(".verdict .big-figure")) == ["$2,000"]
    expect tab.texts(css(".step h3")) == ["Salt", "Books", "Films"]
    expect tab.texts(css(".step .what")) == [
      "Went up from $10,000 to $12,000.10.",
      "Came down from $4,000.50 to $3,500.",
      "A new line, at $500.",
    ]
    expect tab.texts(css(".step .reason"))
      == ["“The bid came in high”", "“A gift from the Friends”", "“By request”"]
    expect tab.texts(css(".step .byline"))
      == ["Hal · Roads · Mar 1, 2027", "Ida · Library · Mar 3, 2027", "Ida · Library · Mar 3, 2027"]
    expect tab.texts(css(".step .difference")) == ["+$2,000.10", "−$500.50", "+$500"]
    expect tab.texts(css(".step .running"))
      == ["New total $66,000.60", "New total $65,500.10", "New total $66,000.10"]

    expect tab.texts(css(".landing strong")) == ["$64,000.50", "$65,500.10"]
    expect tab.texts(css("#step-2 + .landing span")) == ["Bluebird was printed here, on Mar 3"]
    expect tab.texts(css(".sum dt"))
      == ["Tangerine total", "Plus 2 increases", "Less 1 cut", "Today's total"]
    expect tab.texts(css(".sum dd")) == ["$64,000.50", "$2,500.10", "$500.50", "$66,000.10"]
  })
}

test "a mistake and each of its corrections is a step, under its own author's name" with test_tabs {
  play_in_larkspur(:spending_only, cast => {
    tangerine = issue_for(cast.clerk, 2)
    revise(cast.hal, salt, 120_000, "Frist bid")
    cast.clerk.send(Server.lines.revise(Seen.of(figure_of(cast.hal, salt)), 12_000, "A zero", 4))
    cast.hal.send(Server.lines.revise(Seen.of(figure_of(cast.hal, salt)), 12_000, "First bid", 4))
    tab = cast.cora.open_tab("/since/{tangerine}")

    expect tab.texts(css(".step .what")) == [
      "Went up from $10,000 to $120,000.",
      "Corrected from $120,000 to $12,000.",
      "An earlier entry was put right. It's still $12,000.",
    ]
    expect tab.texts(css(".step .badge")) == ["Corrected later", "Correction", "Correction"]
    expect tab.texts(css("#step-1 .badge")) == ["Corrected later"]
    expect tab.texts(css(".step .byline")).map(it => Text(it.cut_text(" · ").0))
      == ["Hal", "Finance clerk", "Hal"]
    expect tab.texts(css(".sum dt"))
      == ["Tangerine total", "Plus 1 increase", "Less 1 cut", "Today's total"]
    expect tab.texts(css(".sum dd")) == ["$64,000.50", "$110,000.00", "$108,000.00", "$66,000.50"]
  })
}

test "the eleventh packet has the first one's color, and a staircase of its own" with test_tabs {
  play_in_larkspur(:both_sides, cast => {
    for _ in 0..11 { _ = issue_for(cast.clerk, 2) }
    revise(cast.hal, salt, 12_000)
    tab = cast.cora.open_tab("/")
    expect tab.texts(css(".paper-tangerine strong")) == ["Tangerine 2", "Tangerine"]
    tab.click(css(".packet", showing: "Tangerine 2"))
    expect tab.texts(css("h1")) == ["Since the Tangerine 2 packet"]
    expect stairs_shown(tab) == "$10,749.50 | 1 | +$2,000 | New total $12,749.50"

    tab.visit("/since/1")
    later = [
      "Bluebird", "Lemonade", "Bubblegum", "Spearmint", "Lilac", "Watermelon", "Lagoon",
      "Butterscotch", "Key Lime", "Tangerine 2",
    ]
    expect tab.texts(css(".landing span, .step h3"))[1..]
      == later.map(name => "{name} was printed here, on Mar 1") + ["Salt"]
    expect cast.clerk.open_tab("/packets").texts(css(".preview h2")) == ["Bluebird 2"]
  })
}

test "the headline follows the register while a member watches" with test_tabs {
  play_in_larkspur(:spending_only, cast => {
    tab = cast.cora.open_tab("/since/{issue_for(cast.clerk, 2)}")
    expect tab.is_visible("Nothing has changed. Your copy is up to date, at about")
    expect tab.texts(css(".verdict .big-figure")) == ["$64,000"]

    revise(cast.hal, salt, 9_250)
    expect becomes_true(15s, () => tab.is_visible("After 1 change, the budget is down by"))
    expect tab.texts(css(".verdict .big-figure")) == ["$750"]

    revise(cast.hal, paving, 50_750)
    expect becomes_true(15s, () => tab.is_visible("After 2 changes, the total is still about"))
  })
}

test "a member is told of each new heading once, until it's changed back" with test_tabs {
  play_in_larkspur(:spending_only, cast => {
    tangerine = issue_for(cast.clerk, 2)
    was = town.Details { name: "Larkspur", budget_year: 2028 }
    now = town.Details { name: "Lark", budget_year: 2029 }
    _ = cast.clerk.send(Server.town.change(Edit.of(was, now)))
    rename_department(cast.clerk, roads, "Roads", "Highways")
    tab = cast.cora.open_tab("/since/{tangerine}")
    expect tab.texts(css(".unrecorded p")) == [
      "The town's name is now “Lark”. Your copy says “Larkspur”.",
      "The budget is now for 2029. Your copy says 2028.",
      "The department that your copy calls “Roads” is now “Highways”.",
    ]

    // A department with no lines isn't printed.
    _ = cast.clerk.send(Server.town.add_department("Parks"))
    _ = cast.clerk.send(Server.town.change(Edit.of(now, was)))
    rename_department(cast.clerk, roads, "Highways", "Roads")
    tab.reload()
    expect tab.count(css(".unrecorded")) == 0
    expect tab.is_visible("Nothing has changed. Your copy is up to date, at about")

    // Steps don't hide a new heading.
    revise(cast.hal, salt, 9_000)
    rename_department(cast.clerk, library, "Library", "Reading Room")
    tab.reload()
    expect tab.texts(css(".unrecorded p"))
      == ["The department that your copy calls “Library” is now “Reading Room”."]
  })
}

test "the drawing's stairs are to scale, and tapping one goes to its step" with test_tabs {
  play_in_larkspur(:spending_only, cast => {
    three_changes(cast)
    tab = cast.cora.open_tab("/since/1")
    expect tab.texts(css(".ends strong")) == ["$64,000.50", "$66,000.10"]
    expect tab.texts(css(".stair .amount")) == ["+$2K", "−$501", "+$500"]

    // The $2,000.10 between the lowest and highest totals is 181 pixels, so $500 is about 45.
    expect top_and_height(tab, ".start") == ("215", "55")
    expect top_and_height(tab, ".stair.up:nth-of-type(1) .riser") == ("34", "181")
    expect top_and_height(tab, ".stair.down:nth-of-type(2) .riser") == ("34", "46")
    expect top_and_height(tab, ".stair.up:nth-of-type(3) .riser") == ("35", "45")
    expect top_and_height(tab, ".finish") == ("35", "235")

    // Three stairs and two landings each take a fifth of the width.
    lefts = [".stair:nth-of-type(1) .riser", ".stair:nth-of-type(3) .riser", ".finish"].map(
      it => tab.attribute(css(it), "x") else ""
    )
    expect lefts.map(it => (it.strip_suffix("%") else "").to_float())
      == [some(20.0), some(60.0), some(80.0)]

    tab.click(css(".stair.down .riser"))
    expect tab.is_focused(css("#step-2"))
  })
}

fn top_and_height(tab: BrowserTab, selector: Str) -> (Text, Text) {
  (tab.attribute(css(selector), "y") else "", tab.attribute(css(selector), "height") else "")
}
