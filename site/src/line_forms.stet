// The dialogs in which a line is added, revised, corrected or renamed. Their `on.close` isn't
// awaited, so that a save which is answered late doesn't close a dialog that was opened since.
import calls
import notices { Notices }
import widgets/dialog
import widgets/toasts
import ../../share/bidi { isolated }
import ../../share/money
import ../../share/totals { Side }
import ../../src/budget { DraftDepartment }
import ../../src/lines
import ../../src/register { Change, DraftLine }
import ../../src/state { Name, Reason }
import ./entry_fields { AmountField, ReasonField, typed_amount }
import ./layout { Field, FormButtons }
import ./unanswered
import ./wording

pub view AddLineDialog(department: DraftDepartment, on.close) {
  fn save(side: Side, name: Name, amount: Text, reason: Reason) {
    figure = typed_amount(amount)
    _ = await unanswered.save(
      "new line",
      () => await Server.lines.add(department.id, name, figure, reason, side),
    )
    toasts.show(
      "Added {wording.line_name(name, side)} to {isolated(department.name)}.",
      kind: :success,
    )
    on.close()
  }

  <dialog.AlertDialog aria-label="A new line" on.close={on.close()}>
    <form key={department.id} on.submit={await save(form)}>
      <h2>"A new line for {isolated(department.name)}"</h2>
      <Field label="What's it for?" name="name" required autocomplete="off"/>
      <fieldset>
        <legend>"Which side of the budget?"</legend>
        <label><input type="radio" name="side" value="spending" checked/>"Spending"</label>
        <label>
          <input type="radio" name="side" value="revenue"/>
          "Revenue, such as fees, grants or state aid"
        </label>
        <small class="muted">"This can't be changed later."</small>
      </fieldset>
      <AmountField label="Amount, in dollars"/>
      <ReasonField/>
      <FormButtons save="Add the line" on.cancel={on.close()}/>
    </form>
  </dialog.AlertDialog>
}

// With a `mistake`, the new entry is marked as its correction.
pub view ReviseDialog(line: DraftLine, mistake: Change? = none, on.close) {
  live decision = calls.deciding_on(line.figure)
  live name = wording.line_name(line.name, line.side)
  live title = "{if mistake is none { "Revise" } else { "Correct" }} {@name}"

  fn save(amount: Text, reason: Reason) {
    figure = typed_amount(amount)
    await unanswered.save(
      "line {line.id}",
      () => await Server.lines.revise(@decision.seen, figure, reason, mistake?.number),
    )
    toasts.show("Saved. {@name} is now {money.short(figure)}.", kind: :success)
    on.close()
  }

  <dialog.AlertDialog aria-label={@title} class="asks-again" on.close={on.close()}>
    // allow(unchecked-edit): The save takes a Seen of the line, so it can't undo an unseen entry.
    <form key={line.id} on.submit={await save(form)}>
      <h2>{@title}</h2>
      if mistake is some(entry) {
        <p>
          "{isolated(entry.author)}'s entry of {money.short(entry.now)} will stay in the register, marked as corrected."
        </p>
      }
      <WithFigureInSight line={line}>
        <AmountField label="New figure, in dollars" current={line.figure.amount}/>
        <ReasonField label={if mistake is none { "Why?" } else { "What was wrong?" }}/>
      </WithFigureInSight>
      <FormButtons save="Save" on.cancel={on.close()}/>
    </form>
  </dialog.AlertDialog>
}

pub view RenameDialog(line: DraftLine, on.close) {
  live decision = calls.deciding_on(line.figure)
  live title = "Rename {wording.line_name(line.name, line.side)}"

  fn save(name: Name, reason: Reason) {
    await unanswered.save(
      "line {line.id}",
      () => await Server.lines.rename(@decision.seen, name, reason),
    )
    on.close()
  }

  <dialog.AlertDialog aria-label={@title} class="asks-again" on.close={on.close()}>
    // allow(unchecked-edit): The save takes a Seen of the line, so it can't undo an unseen entry.
    <form key={line.id} on.submit={await save(form)}>
      <h2>{@title}</h2>
      <WithFigureInSight line={line}>
        <Field label="New name" name="name" value={line.name} required autocomplete="off"/>
        <ReasonField/>
      </WithFigureInSight>
      <FormButtons save="Save" on.cancel={on.close()}/>
    </form>
  </dialog.AlertDialog>
}

// Goes around a form's fields. If another entry comes in while the form is open, it's shown above
// them, and again below if a press is refused.
view WithFigureInSight(line: DraftLine, children: view()) {
  var opened_at = line.figure.last_entry
  live has_changed = line.figure.last_entry != @opened_at

  <CurrentFigure line={line} has_changed={@has_changed}/>
  children()
  <Refusal line={line} has_changed={@has_changed}/>
}

view CurrentFigure(line: DraftLine, has_changed: Bool) {
  live figure = money.short(line.figure.amount)

  if not has_changed {
    <p>"Right now it's " <strong>{@figure}</strong> "."</p>
  } else {
    <div class="alert warning" role="alert">
      <div class="newer">
        <p>"{isolated(line.latest.author)} changed this line while you were working. It's now"</p>
        <strong class="money" style.--characters={@figure.char_count()}>{@figure}</strong>
        <p>"“{isolated(line.latest.reason)}”"</p>
      </div>
    </div>
  }
}

// Why a press didn't go through. The first after someone else's entry saves nothing, and asks
// again. The top of the form may be far out of sight by then, so the new figure is repeated here.
view Refusal(line: DraftLine, has_changed: Bool) {
  // A further entry, with a longer reason, would push it off the screen.
  task stay_in_sight {
    restart on line.figure.last_entry

    await next_draw()
    Window.scroll_into_view("refusal")
  }

  <Notices id="refusal" class="refusal" fields_shown_elsewhere>
    view show(notice) {
      <div class="form-error">
        if has_changed {
          <p>
            "{isolated(line.latest.author)} changed this line, and it's now "
            <strong class="money">{money.short(line.figure.amount)}</strong> "."
          </p>
        }
        <p>
          if has_changed and notice.code == "changed_elsewhere" {
            "Yours hasn't been saved. Do you still want it? If so, press Save again."
          } else {
            {notice.text}
          }
        </p>
        <notices.Buttons notice={notice}/>
      </div>
    }
  </Notices>
}
