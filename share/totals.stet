// The budget's two sides, and the three totals that they make.
import ./money { Usd }
import ./tax_rate { Rate, TaxableValue }

pub table Side | label: Str {
  spending     | "Spending"
  revenue      | "Revenue"
}

// Until there's a revenue line, even one of $0, spending is the only total that's shown.
pub data Totals {
  spending: Usd,
  revenue: Usd,
  has_revenue: Bool,
  taxable_value: TaxableValue? = none,
}

// It's below $0 if money is left over. It's never saved, so it can't disagree with the two sides.
pub fn Totals.taxes(self) -> Usd { @spending - @revenue }

// The rate that's shown under the three totals, if one is.
pub fn Totals.rate(self) -> Rate? {
  claim (result is none) == (not @has_revenue or @taxable_value is none)
  claim if result is some(rate) {
    rate.taxable_value == @taxable_value and rate.just_raises(@spending.units - @revenue.units)
  }

  if @has_revenue { Rate(@taxes(), try @taxable_value) } else { none }
}

// One of the three totals, which is also what a staircase follows.
pub table Measure | label: Str {
  taxes           | "Taxes"
  spending        | "Spending"
  revenue         | "Revenue"
}

pub fn Totals.figure(self, measure: Measure) -> Usd {
  match measure {
    :taxes => @taxes()
    :spending => @spending
    :revenue => @revenue
  }
}
