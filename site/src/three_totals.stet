// Spending, revenue, and what they leave to be raised by taxes.
import ../../share/money
import ../../share/totals { Totals }
import ./big_figure { BigFigure, TodaysFigure }
import ./wording

// `label` is for a draft with no revenue line, which has one total.
pub view TodaysTotals(label: Str, totals: Totals) {
  if totals.has_revenue {
    <div class="card todays-totals"><BigTaxes totals={totals}/><ThreeTotals totals={totals}/></div>
  } else {
    <TodaysFigure label={label} amount={totals.spending}/>
  }
}

pub view BigTaxes(totals: Totals) {
  taxes = totals.taxes()

  <div class="big-taxes">
    <p>
      if taxes < 0 { "Left over" } else { "To be raised by taxes" }
      if money.rounded(taxes) != taxes.abs() { ", about" }
    </p>
    <BigFigure amount={taxes}/>
  </div>
}

pub view ThreeTotals(totals: Totals, ...dl) {
  <dl class="three-totals" ...>
    <div><dt>"Spending"</dt><dd>{money.exact(totals.spending)}</dd></div>
    <div><dt>"Revenue"</dt><dd>{money.exact(totals.revenue)}</dd></div>
    <div class="taxes">
      <dt>"To be raised by taxes"</dt>
      <dd>
        if totals.taxes() < 0 { "Nothing, with " } {wording.total(totals.taxes())}
      </dd>
    </div>
  </dl>
}
