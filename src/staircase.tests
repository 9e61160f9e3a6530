import calls { Seen }
import server/scenarios
import ../share/money { Amount }
import ./larkspur { books, figure_of, library, paving, play_in_larkspur, revise, salt }
import ./lines
import ./packets { issue_for }

with scenarios

test "each packet has its own staircase, up to the same total" {
  play_in_larkspur(cast => {
    tangerine = issue_for(cast.clerk, 2)
    revise(cast.hal, salt, 12_000.10)
    revise(cast.ida, books, 3_500)
    bluebird = issue_for(cast.clerk, 9)
    _ = cast.ida.send(Server.lines.add(library, "Films", 0.01, "A start"))

    long = cast.cora.send(Server.staircase.since(tangerine))
    expect long.packet.total == 64_000.50 and long.today == 65_500.11
    expect long.steps.map(it => (it.author, it.difference, it.total_after))
      == [("Hal", 2_000.10, 66_000.60), ("Ida", -500.50, 65_500.10), ("Ida", 0.01, 65_500.11)]
    expect long.later_packets.map(it => it.name) == ["Bluebird"]

    short = cast.cora.send(Server.staircase.since(bluebird))
    expect short.packet.total == 65_500.10 and short.today == 65_500.11
    expect short.steps.map(it => it.line_name) == ["Films"] and short.later_packets.is_empty()
    expect cast.cora.send(Server.staircase.since(3)) fails e and e.kind is :not_found
  })
}

test "a change that was undone is two steps, and nothing to mark up" {
  play_in_larkspur(cast => {
    packet = issue_for(cast.clerk, 2)
    revise(cast.hal, salt, 99_000)
    revise(cast.hal, salt, 10_000)
    cast.hal.send(Server.lines.rename(Seen.of(figure_of(cast.hal, paving)), "Asphalt", "Clearer"))

    stairs = cast.cora.send(Server.staircase.since(packet))
    expect stairs.steps.map(it => it.difference) == [89_000, -89_000, 0]
    expect stairs.markups.map(it => (it.printed_name, it.name)) == [(some("Paving"), "Asphalt")]
  })
}

type OneOfThree = Int where 1 <= it <= 3
type Move = set(line: OneOfThree, amount: Amount) | issue

test "the steps and the markups add up, through any revisions and packets" (moves: [Move; 8]) {
  set_time_limit(2m)
  play_in_larkspur(cast => {
    var amounts: List<Usd> = [10_000, 50_000, 4_000.50], printed_totals = List<Usd>()
    for move in moves {
      match move {
        :set(line, amount) => {
          if amount != amounts[line - 1] { revise(cast.clerk, line, amount) }
          amounts[line - 1] = amount
        }
        :issue => {
          _ = issue_for(cast.clerk, 2)
          printed_totals.push(amounts.sum(it => it))
        }
      }
    }

    for i, printed in printed_totals {
      stairs = cast.cora.send(Server.staircase.since(i + 1))
      expect stairs.packet.total == printed and stairs.today == amounts.sum(it => it)
      expect printed + stairs.steps.sum(it => it.difference) == stairs.today
      expect printed + stairs.markups.sum(it => it.difference) == stairs.today
    }
  })
}
