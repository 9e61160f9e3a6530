// A staircase's three views: Taxes, Spending and Revenue.
import calls { Seen }
import test_tabs { css }
import server/scenarios { TestClient, becomes_true }
import ../share/money { Amount, Usd }
import ../share/totals { Measure, Side }
import ./lines
import ./staircase
import ./testing/acts { figure_of, issue_for, rename, revise }
import ./testing/larkspur {
  add_roof_and_grant, aid, library, play_after_tangerine, play_in_larkspur, revise_both_sides, salt,
}
import ./testing/readers { chosen_view, headline, stairs_shown, sum_shown }

with scenarios

// The packet's figure, each step's number, size and running total, and today's figure.
type Walk = (Usd, List<(Int, Usd, Usd)>, Usd)

fn walk(reader: TestClient, packet: Int, measure: Measure?) -> Walk {
  stairs = reader.send(Server.staircase.since(packet, measure))
  (stairs.printed, stairs.steps.map(it => (it.number, it.difference, it.total_after)), stairs.today)
}

test "each view has its own steps, under the same numbers" {
  play_after_tangerine(:both_sides, cast => {
    revise_both_sides(cast)
    expect walk(cast.cora, 1, each(none, some(Measure.taxes)))
      == (10_749.50, [(1, 2_000, 12_749.50), (2, -500, 12_249.50), (3, 250.50, 12_500)], 12_500)
    expect walk(cast.cora, 1, :spending) == (15_000, [(1, 2_000, 17_000)], 17_000)
    expect walk(cast.cora, 1, :revenue)
      == (4_250.50, [(2, 500, 4_750.50), (3, -250.50, 4_500)], 4_500)
  })
}

test "a draft with no revenue has only its spending to show, whatever is asked for" {
  play_in_larkspur(:spending_only, cast => {
    tangerine = issue_for(cast.clerk, 2)
    revise(cast.hal, salt, 9_000)
    expect walk(cast.cora, tangerine, some(each(Measure.all)))
      == (64_000.50, [(1, -1_000, 63_000.50)], 63_000.50)
  })
}

// ## Against a plain model

type Choice = Int where 0 <= it <= 7
type Move = set(line: Choice, amount: Amount) | add(side: Side, amount: Amount) | issue
type Draft = List<(Side, Usd)>

fn figure_in(draft: Draft, measure: Measure) -> Usd {
  spent = draft.filter(line => line.0 is :spending).sum(line => line.1)
  received = draft.filter(line => line.0 is :revenue).sum(line => line.1)
  match measure {
    :taxes => spent - received
    :spending => spent
    :revenue => received
  }
}

test "every view of every packet matches the drafts that there have been" (moves: [Move; 8]) {
  set_time_limit(2m)
  play_after_tangerine(:both_sides, cast => {
    var draft: Draft = [
      (:spending, 10_000), (:revenue, 250.50), (:spending, 5_000), (:revenue, 4_000),
    ]

    // Each entry's side with the draft that it left, and how many there were before each packet.
    var history = List<(Side, Draft)>(), issued: List<(Int, Draft)> = [(0, copy draft)]
    for move in moves {
      match move {
        :set(choice, amount) => {
          at = choice % draft.size
          if amount == draft[at].1 { continue }
          revise(cast.clerk, at + 1, amount)
          draft[at].1 = amount
          history.push((draft[at].0, copy draft))
        }
        :add(side, amount) => {
          _ = cast.ida.send(Server.lines.add(library, "Line {draft.size}", amount, "New", side))
          draft.push((side, amount))
          history.push((side, copy draft))
        }
        :issue => {
          _ = issue_for(cast.clerk, 2)
          issued.push((history.size, copy draft))
        }
      }
    }

    for i, (start, printed) in issued {
      for measure in Measure.all {
        var steps = List<(Int, Usd, Usd)>(), before = figure_in(printed, measure)
        for k, (side, later) in history[start..] {
          after = figure_in(later, measure)
          if measure is :taxes or measure.name == side.name {
            steps.push((k + 1, after - before, after))
          }

          before = after
        }

        expect walk(cast.cora, i + 1, measure)
          == (figure_in(printed, measure), steps, figure_in(draft, measure))
      }
    }
  })
}

// ## Through the page

test "a member sees taxes first, and can choose spending or revenue" with test_tabs {
  play_after_tangerine(:both_sides, cast => {
    revise_both_sides(cast)
    tab = cast.cora.open_tab("/")
    tab.click(css(".paper-tangerine"))
    expect chosen_view(tab) == ["Taxes"]
    expect headline(tab) == "After 3 changes, what's to be raised by taxes is up by about | $1,750"
    expect stairs_shown(tab)
      == "$10,749.50 | 1 | +$2,000 | New total $12,749.50 | 2 | −$500 | New total $12,249.50 | 3 | +$250.50 | New total $12,500.00"
    expect tab.texts(css(".effect")) == [
      "Brings in $500 more, so there's $500 less to raise.",
      "Brings in $250.50 less, so there's $250.50 more to raise.",
    ]
    expect tab.texts(css(".step:has(.badge) h3 a")) == ["State road aid", "Late fees"]
    expect tab.texts(css(".ends strong")) == ["$10,749.50", "$12,500.00"]
    expect tab.texts(css(".stair.down .place")) == ["2"]
    expect sum_shown(tab) == [
      "Tangerine taxes $10,749.50",
      "Plus 2 steps up $2,250.50",
      "Less 1 step down $500.00",
      "Today's taxes $12,500.00",
    ]

    tab.click("Spending")
    expect headline(tab) == "After 1 change, spending is up by | $2,000 | Revenue has 2 changes."
    expect stairs_shown(tab) == "$15,000.00 | 1 | +$2,000 | New total $17,000.00"
    expect sum_shown(tab)[3] == "Today's spending $17,000.00"

    tab.click("Revenue")
    tab.reload()
    expect chosen_view(tab) == ["Revenue"]
    expect headline(tab)
      == "After 2 changes, revenue is up by about | $250 | Spending has 1 change."
    expect stairs_shown(tab)
      == "$4,250.50 | 2 | +$500 | New total $4,750.50 | 3 | −$250.50 | New total $4,500.00"
    expect tab.count(css(".effect")) == 0 and tab.texts(css(".stair .place")) == ["2", "3"]
    expect sum_shown(tab) == [
      "Tangerine revenue $4,250.50",
      "Plus 1 increase $500.00",
      "Less 1 decrease $250.50",
      "Today's revenue $4,500.00",
    ]

    tab.click(css(".stair.down .riser"))
    expect tab.is_focused(css("#step-3"))
  })
}

test "a packet isn't up to date once a roof and its grant have been added" with test_tabs {
  play_after_tangerine(:both_sides, cast => {
    tab = cast.cora.open_tab("/since/1")
    expect headline(tab)
      == "Nothing has changed. Your copy is up to date, and what's to be raised by taxes is about | $10,700"
    add_roof_and_grant(cast)
    expect becomes_true(15s, () => tab.count(css(".step")) == 2)
    expect headline(tab) == "After 2 changes, what's to be raised by taxes is still about | $10,700"
  })
}

test "a staircase goes through money left over, and never shows taxes below $0" with test_tabs {
  play_after_tangerine(:both_sides, cast => {
    revise(cast.hal, aid, 40_000)
    tab = cast.cora.open_tab("/since/1")
    expect headline(tab) == "After 1 change, what's left over is now about | $25,300"
    expect tab.texts(css(".ends strong")) == ["$10,749.50", "$25,250.50 left over"]
    expect sum_shown(tab)[3] == "Today's taxes $25,250.50 left over"

    bluebird = issue_for(cast.clerk, 9)
    cast.clerk.send(Server.lines.revise(Seen.of(figure_of(cast.clerk, aid)), 4_400, "A zero", 5))
    tab.reload()
    expect stairs_shown(tab)
      == "$10,749.50 | 1 | −$36,000 | New total $25,250.50 left over | $25,250.50 left over | 2 | +$35,600 | New total $10,349.50"
    expect tab.texts(css("#step-1 .badge")) == ["Revenue", "Corrected later"]
    expect tab.texts(css("#step-1 + .landing span")) == ["Bluebird was printed here, on Mar 1"]
    expect tab.texts(css(".effect")) == [
      "Brings in $36,000 more, so there's nothing to raise, and $25,250.50 is left over.",
      "Brings in $35,600 less, so what was left over is gone, and there's $10,349.50 to raise.",
    ]
    tab.click("Revenue")
    expect tab.texts(css("#step-1 + .landing strong")) == ["$40,250.50"]

    tab.visit("/since/{bluebird}")
    expect headline(tab) == "After 1 change, what's to be raised by taxes is now about | $10,300"
    expect stairs_shown(tab) == "$25,250.50 left over | 1 | +$35,600 | New total $10,349.50"
    expect not tab.screen().contains("−$")
  })
}

test "a packet with money left over is up to date, and then has less left over" with test_tabs {
  play_in_larkspur(:both_sides, cast => {
    revise(cast.hal, aid, 40_000)
    tab = cast.cora.open_tab("/since/{issue_for(cast.clerk, 2)}")
    expect headline(tab)
      == "Nothing has changed. Your copy is up to date, and what's left over is about | $25,300"

    revise(cast.hal, aid, 20_000)
    tab.reload()
    expect headline(tab) == "After 1 change, what's left over is now about | $5,250"
    expect tab.texts(css(".effect"))
      == ["Brings in $20,000 less, so there's nothing to raise, and $5,250.50 is left over."]
  })
}

test "a later packet is marked once in each view, even among the other side's steps"
    with test_tabs {
  play_after_tangerine(:both_sides, cast => {
    revisions: List<(Int, Amount)> = [(aid, 4_100), (salt, 11_000), (aid, 4_200)]
    for (line, amount) in revisions {
      revise(cast.hal, line, amount)
      _ = issue_for(cast.clerk, 9)
    }

    tab = cast.cora.open_tab("/since/1")
    tab.click("Spending")
    expect stairs_shown(tab)
      == "$15,000.00 | $15,000.00 | 2 | +$1,000 | New total $16,000.00 | $16,000.00 | $16,000.00"
    tab.click("Revenue")
    expect stairs_shown(tab)
      == "$4,250.50 | 1 | +$100 | New total $4,350.50 | $4,350.50 | $4,350.50 | 3 | +$100 | New total $4,450.50 | $4,450.50"
  })
}

test "at $0 nothing is left over, and a view with no steps isn't called up to date" with test_tabs {
  play_after_tangerine(:both_sides, cast => {
    revise(cast.hal, aid, 14_749.50)
    rename(cast.hal, aid, "Highway aid")
    tab = cast.cora.open_tab("/since/1")
    expect stairs_shown(tab)
      == "$10,749.50 | 1 | −$10,749.50 | New total $0.00 | 2 | $0 | New total $0.00"
    expect not tab.screen().contains("left over")
    tab.click("Revenue")
    expect tab.texts(css("#step-2 :is(h3 > *, .difference)")) == ["Highway aid", "Revenue", "$0"]

    tab.click("Spending")
    expect headline(tab) == "With no steps, spending is still | $15,000 | Revenue has 2 changes."
    expect stairs_shown(tab) == "$15,000.00" and not tab.screen().contains("up to date")
    expect tab.is_visible("Mark up your copy")
  })
}
