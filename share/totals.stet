// The budget's two sides, and the three totals that they make.
import ./money { Usd }

pub table Side | label: Str {
  spending     | "Spending"
  revenue      | "Revenue"
}

// Until there's a revenue line, even one of $0, spending is the only total that's shown.
pub data Totals { spending: Usd, revenue: Usd, has_revenue: Bool }

// It's below $0 if money is left over. It's never saved or sent, so it can't disagree with the two
// sides.
pub fn Totals.taxes(self) -> Usd { @spending - @revenue }

// One of the three totals, which is also what a staircase follows.
pub table Measure | label: Str {
  taxes           | "Taxes"
  spending        | "Spending"
  revenue         | "Revenue"
}

pub fn Totals.figure(self, measure: Measure) -> Usd {
  match measure {
    :taxes => @taxes()
    :spending => @spending
    :revenue => @revenue
  }
}
