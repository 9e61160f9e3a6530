// One entry of the register, in plain words: what changed, why, who changed it and when.
import locale
import ../../share/bidi { isolated }
import ../../share/money { Usd }
import ../../share/totals { Side }
import ../../src/register { Change }
import ./wording

// `difference` is how far it moves the figure that the screen is about, and `children` goes under
// that.
pub view ChangeCard(change: Change, difference: Usd, effect: Text? = none, children: view()) {
  <div class="change">
    <div class="story">
      <h3>
        <a href="/lines/{change.line}">{isolated(change.line_name)}</a>
        <RevenueBadge side={change.side}/>
        if change.kind is :corrected(_) { <span class="badge primary">"Correction"</span> }
        if change.corrected_by is not none { <span class="badge warning">"Corrected later"</span> }
      </h3>
      <p class="what">{what_happened(change)}</p>
      if effect is some(sentence) { <p class="effect">{sentence}</p> }
      <p class="reason">"“{isolated(change.reason)}”"</p>
      <p class="byline muted">
        "{isolated(change.author)} · {isolated(change.department)} · {locale.moment_date(change.at)}"
      </p>
    </div>
    <div class="figures">
      <strong
        class="difference money {wording.direction(difference)}"
        style.--characters={money.signed(difference).char_count()}
      >
        {money.signed(difference)}
      </strong>
      children()
    </div>
  </div>
}

pub view RevenueBadge(side: Side) {
  if side is :revenue { <span class="badge success">"Revenue"</span> }
}

pub fn what_happened(change: Change) -> Text {
  (was, now) = (money.short(change.was), money.short(change.now))
  match change.kind {
    :added if change.side is :revenue => "A new revenue line, at {now}."
    :added => "A new line, at {now}."
    :renamed(old_name) => "This used to be called “{isolated(old_name)}”. It's still {now}."
    :corrected(_) if change.difference == 0 => "An earlier entry was put right. It's still {now}."
    :corrected(_) => "Corrected from {was} to {now}."
    :revised if change.side is :revenue =>
      "Revenue {if change.difference > 0 { "went up" } else { "came down" }} from {was} to {now}."
    :revised if change.difference > 0 => "Went up from {was} to {now}."
    :revised => "Came down from {was} to {now}."
  }
}
