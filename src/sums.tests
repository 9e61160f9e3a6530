import test_tabs
import server/scenarios
import ./larkspur { library, play_in_larkspur, revise }
import ./lines
import ./packets { issue_for }
import ./revenue { add_roof_and_grant, aid, play_with_revenue }
import ./staircase { markup_rows, open_markups }
import ./views { revise_both_sides }

with scenarios, test_tabs

test "the markups follow the printout, with each subtotal and total that differs" {
  play_with_revenue(cast => {
    revise_both_sides(cast)
    tab = open_markups(cast, 1)
    for total in ["Taxes", "Spending", "Revenue"] {
      tab.click(total)
      expect markup_rows(tab) == [
        "Spending subtotal | Roads | $10,000.00 | $12,000.00 | +$2,000",
        "Salt | Roads | $10,000.00 | $12,000.00 | +$2,000",
        "Revenue subtotal | Roads | $4,000.00 | $4,500.00 | +$500",
        "State road aid Revenue | Roads | $4,000.00 | $4,500.00 | +$500",
        "Revenue subtotal | Library | $250.50 | $0.00 | −$250.50",
        "Late fees Revenue | Library | $250.50 | $0.00 | −$250.50",
        "Spending | All departments | $15,000.00 | $17,000.00 | +$2,000",
        "Revenue | All departments | $4,250.50 | $4,500.00 | +$249.50",
        "To be raised by taxes | All departments | $10,749.50 | $12,500.00 | +$1,750.50",
      ]
    }
  })
}

test "a roof and its grant mark up both sides, and not taxes" {
  play_with_revenue(cast => {
    add_roof_and_grant(cast)
    expect markup_rows(open_markups(cast, 1)) == [
      "Spending subtotal | Library | $5,000.00 | $19,800.00 | +$14,800",
      "Roof | Library | New line | $14,800.00 | +$14,800",
      "Revenue subtotal | Library | $250.50 | $15,050.50 | +$14,800",
      "Roof grant Revenue | Library | New line | $14,800.00 | +$14,800",
      "Spending | All departments | $15,000.00 | $29,800.00 | +$14,800",
      "Revenue | All departments | $4,250.50 | $19,050.50 | +$14,800",
    ]
  })
}

test "a subtotal or a total that the copy lacks is marked up, even at $0" {
  play_in_larkspur(cast => {
    tangerine = issue_for(cast.clerk, 2)
    _ = cast.ida.send(Server.lines.add(library, "Late fees", 0, "Perhaps", :revenue))
    revise(cast.hal, larkspur.salt, 9_000)
    expect markup_rows(open_markups(cast, tangerine))[2..] == [
      "Revenue subtotal | Library | New subtotal | $0.00 | $0",
      "Late fees Revenue | Library | New line | $0.00 | $0",
      "Spending (printed as Total) | All departments | $64,000.50 | $63,000.50 | −$1,000",
      "Revenue | All departments | New total | $0.00 | ",
      "To be raised by taxes | All departments | New total | $63,000.50 | ",
    ]
  })
}

test "a markup says what's left over, and never has taxes below $0" {
  play_with_revenue(cast => {
    revise(cast.hal, aid, 40_000)
    bluebird = issue_for(cast.clerk, 9)
    revise(cast.hal, aid, 20_000)
    expect markup_rows(open_markups(cast, bluebird))[3..] == [
      "To be raised by taxes | All departments | $25,250.50 left over | $5,250.50 left over | +$20,000",
    ]
  })
}
