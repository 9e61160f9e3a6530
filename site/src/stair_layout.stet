// Where the staircase's treads go. Heights are in pixels from the top of the drawing.
import ../../share/money { Usd }

pub const floor = 270
const highest = 34  // This leaves room for a label.
const lowest = 215  // This leaves room for a step's number.

// The lowest total goes near the floor and the highest near the top, since the changes would be too
// small to see against the whole budget.
pub fn treads(totals: [Usd]) -> List<Int> {
  cents = totals.map(total => total.units)
  (least, most) = (cents.min() else 0, cents.max() else 0)
  if least == most { return cents.map(_ => (highest + lowest) / 2) }
  cents.map(level => lowest - (level - least) * (lowest - highest) / (most - least))
}

expect treads([100, 300, 200, 50]) == [179, 34, 107, 215]
expect treads([7, 7]) == [124, 124]

test "a larger total is never drawn lower, and none is off the drawing" (
  sides: List<(money.Amount, money.Amount)>,
) {
  amounts = sides.map(((spending, revenue)) => Usd(spending) - revenue)
  heights = treads(amounts)
  for i, height in heights {
    expect highest <= height <= lowest
    if i > 0 and amounts[i] >= amounts[i - 1] { expect height <= heights[i - 1] }
  }
}
