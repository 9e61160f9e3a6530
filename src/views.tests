// A staircase's three views: Taxes, Spending and Revenue.
import server/scenarios { TestClient }
import ../share/money { Amount, Usd }
import ../share/totals { Measure, Side }
import ./larkspur { Cast, library, play_in_larkspur, revise }
import ./lines
import ./packets { issue_for }
import ./revenue { aid, fees, play_with_revenue, salt }
import ./staircase

with scenarios

pub fn revise_both_sides(cast: Cast) {
  revise(cast.hal, salt, 12_000)
  revise(cast.hal, aid, 4_500)
  revise(cast.ida, fees, 0)
}

// The packet's figure, each step's number, size and running total, and today's figure.
type Walk = (Usd, List<(Int, Usd, Usd)>, Usd)

fn walk(reader: TestClient, packet: Int, measure: Measure?) -> Walk {
  stairs = reader.send(Server.staircase.since(packet, measure))
  (stairs.printed, stairs.steps.map(it => (it.number, it.difference, it.total_after)), stairs.today)
}

test "each view has its own steps, under the same numbers" {
  play_with_revenue(cast => {
    revise_both_sides(cast)
    expect walk(cast.cora, 1, each(none, some(Measure.taxes)))
      == (10_749.50, [(1, 2_000, 12_749.50), (2, -500, 12_249.50), (3, 250.50, 12_500)], 12_500)
    expect walk(cast.cora, 1, :spending) == (15_000, [(1, 2_000, 17_000)], 17_000)
    expect walk(cast.cora, 1, :revenue)
      == (4_250.50, [(2, 500, 4_750.50), (3, -250.50, 4_500)], 4_500)
  })
}

test "a draft with no revenue has only its spending to show, whatever is asked for" {
  play_in_larkspur(cast => {
    tangerine = issue_for(cast.clerk, 2)
    revise(cast.hal, larkspur.salt, 9_000)
    expect walk(cast.cora, tangerine, some(each(Measure.all)))
      == (64_000.50, [(1, -1_000, 63_000.50)], 63_000.50)
  })
}

// ## Against a plain model

type Choice = Int where 0 <= it <= 7
type Move = set(line: Choice, amount: Amount) | add(side: Side, amount: Amount) | issue
type Draft = List<(Side, Usd)>

fn figure_in(draft: Draft, measure: Measure) -> Usd {
  spent = draft.filter(line => line.0 is :spending).sum(line => line.1)
  received = draft.filter(line => line.0 is :revenue).sum(line => line.1)
  match measure {
    :taxes => spent - received
    :spending => spent
    :revenue => received
  }
}

test "every view of every packet matches the drafts that there have been" (moves: [Move; 8]) {
  set_time_limit(2m)
  play_with_revenue(cast => {
    var draft: Draft = [
      (:spending, 10_000), (:revenue, 250.50), (:revenue, 4_000), (:spending, 5_000),
    ]

    // Each entry's side with the draft that it left, and how many there were before each packet.
    var history = List<(Side, Draft)>(), issued: List<(Int, Draft)> = [(0, copy draft)]
    for move in moves {
      match move {
        :set(choice, amount) => {
          at = choice % draft.size
          if amount == draft[at].1 { continue }
          revise(cast.clerk, at + 1, amount)
          draft[at].1 = amount
          history.push((draft[at].0, copy draft))
        }
        :add(side, amount) => {
          _ = cast.ida.send(Server.lines.add(library, "Line {draft.size}", amount, "New", side))
          draft.push((side, amount))
          history.push((side, copy draft))
        }
        :issue => {
          _ = issue_for(cast.clerk, 2)
          issued.push((history.size, copy draft))
        }
      }
    }

    for i, (start, printed) in issued {
      for measure in Measure.all {
        var steps = List<(Int, Usd, Usd)>(), before = figure_in(printed, measure)
        for k, (side, later) in history[start..] {
          after = figure_in(later, measure)
          if measure is :taxes or measure.name == side.name {
            steps.push((k + 1, after - before, after))
          }

          before = after
        }

        expect walk(cast.cora, i + 1, measure)
          == (figure_in(printed, measure), steps, figure_in(draft, measure))
      }
    }
  })
}
