// Spending, revenue, what they leave to be raised by taxes, and at what rate.
import ../../share/money
import ../../share/tax_rate
import ../../share/totals { Totals }
import ./big_figure { BigFigure, TodaysFigure }
import ./wording

// `label` is for a draft with no revenue line, which has one total.
pub view TodaysTotals(label: Str, totals: Totals) {
  if totals.has_revenue {
    <div class="card todays-totals"><BigTaxes totals={totals}/><ThreeTotals totals={totals}/></div>
  } else {
    <TodaysFigure label={label} amount={totals.spending}/>
  }
}

pub view BigTaxes(totals: Totals) {
  taxes = totals.taxes()

  <div class="big-taxes">
    <p>
      if taxes < 0 { "Left over" } else { "To be raised by taxes" }
      if money.rounded(taxes) != taxes.abs() { ", about" }
    </p>
    <BigFigure amount={taxes}/>
  </div>
}

pub view ThreeTotals(totals: Totals, ...dl) {
  <dl class="three-totals" ...>
    <div><dt>"Spending"</dt><dd>{money.exact(totals.spending)}</dd></div>
    <div><dt>"Revenue"</dt><dd>{money.exact(totals.revenue)}</dd></div>
    <div class="taxes">
      <dt>"To be raised by taxes"</dt>
      <dd>
        if totals.taxes() < 0 { "Nothing, with " } {wording.total(totals.taxes())}
      </dd>
    </div>
  </dl>
  if totals.rate() is some(rate) {
    <p class="tax-rate">
      "Tax rate: " <strong>{money.exact(rate.per_thousand)}</strong>
      " per $1,000, on a taxable value of {tax_rate.value_text(rate.taxable_value)}."
    </p>
  }
}
