// Every packet that has been issued, and the form with which the clerk issues the next.
import calls
import locale
import router
import time
import widgets/dialog
import ../../share/colors
import ../../share/money
import ../../src/account
import ../../src/packets { Cover, Shelf }
import ../../src/state { Note }
import ./layout { Field, Shell }
import ./three_totals { BigTaxes, ThreeTotals }
import ./unanswered
import ./wording

view PacketsScreen() at "/packets" in Shell {
  live shelf = await Server.packets.shelf()
  live me = await Server.account.me()

  <title>"Packets"</title>
  <hgroup>
    <h1>"Packets"</h1>
    <p>"Each is the draft as it stood on one day, and never changes."</p>
  </hgroup>
  if @me.role is :clerk { <IssueForm shelf={@shelf}/> }
  if @shelf.newest_first.is_empty() { <p class="empty">"No packet has been issued yet."</p> }
  <ul class="issued">
    for cover in @shelf.newest_first {
      <PacketRow cover={cover} names_total={@shelf.standing.totals.has_revenue}/>
    }
  </ul>
}

// Once the draft has revenue, one packet's figure may be taxes and the next one's spending.
view PacketRow(cover: Cover, names_total: Bool) {
  <li class="card paper-{cover.color.name}">
    <span class="swatch"></span>
    <div>
      <h2><a href="/packets/{cover.number}">{cover.name}</a></h2>
      <p class="muted">
        "Issued {locale.moment_date(cover.issued_at)}, for the {wording.meeting(cover.meeting)}"
      </p>
    </div>
    <div class="figures">
      <strong class="money">{wording.total(cover.totals.taxes())}</strong>
      if names_total and cover.totals.taxes() >= 0 {
        <small>
          if cover.totals.has_revenue { "to be raised by taxes" } else { "of spending" }
        </small>
      }
      <a href="/since/{cover.number}">{wording.changes_since(cover)}</a>
    </div>
  </li>
}

view IssueForm(shelf: Shelf) {
  live decision = calls.deciding_on(shelf.standing)
  live totals = shelf.standing.totals
  live next = colors.after(shelf.standing.packets_issued)

  fn issue(meeting: time.Date, note: Note) {
    spending = money.exact(@totals.spending)
    figures = if @totals.has_revenue {
      "{spending} of spending, {money.exact(@totals.revenue)} of revenue and {wording.taxes(@totals.taxes())}"
    } else {
      spending
    }

    detail =
      "It will show {figures}, for the {wording.meeting(meeting)}. It can't be changed afterward."
    if await dialog.confirm("Issue the {@next.1} packet?", detail, accept: "Issue it") {
      number = await unanswered.save(
        "packet",
        () => await Server.packets.issue(@decision.seen, meeting, note),
      )
      router.push("/packets/{number}")
    }
  }

  <div class="card next paper-{@next.0.name}">
    <div class="preview" class.roomy={@totals.has_revenue}>
      <p>"Next up"</p>
      <h2>{@next.1}</h2>
      if @totals.has_revenue {
        <BigTaxes totals={@totals}/>
        <ThreeTotals totals={@totals}/>
      } else {
        <strong class="money">{money.exact(@totals.spending)}</strong>
      }
      if shelf.newest_first.first() is some(last) {
        if last.is_up_to_date {
          <p>"Nothing has changed since {last.name}, so you could reprint that."</p>
        } else {
          <a href="/since/{last.number}">"{wording.changes_since(last)} {last.name}"</a>
        }
      }
    </div>
    <form on.submit={await issue(form)}>
      <Field label="Date of the meeting" name="meeting" type="date" required/>
      <div>
        <label>
          "A note for the cover, if you like" <textarea name="note" rows="2"></textarea>
        </label>
      </div>
      <div><button class="primary">"Issue the packet"</button></div>
    </form>
  </div>
}
