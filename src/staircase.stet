// What has changed since a packet was issued. This works out the steps, and sends the markups with
// them.
import json { Json }
import server/backend { User }
import ../share/money { Usd }
import ../share/totals { Measure, Side, Totals }
import ./markups { LineMarkup, RateMarkup, SubtotalMarkup, TotalMarkup }
import ./packets { Cover }
import ./register { Change }
import ./state { EntryNumber, LineId, PacketNumber, State }
import ./unrecorded { UnrecordedChange }

// An entry as one staircase shows it. `number` counts every entry since the packet, so it's the
// same in all three.
pub data Step { key number: Int, change: Change, difference: Usd, total_after: Usd }

// `printed`, the steps and `today` are all figures of `measure`.
pub data Staircase {
  packet: Cover,
  has_revenue: Bool,  // in today's draft
  measure: Measure,
  printed: Usd,
  steps: List<Step>,  // oldest first
  today: Usd,
  later_packets: List<Cover>,
  markups: List<LineMarkup>,
  subtotal_markups: List<SubtotalMarkup>,
  total_markups: List<TotalMarkup>,
  rate_markup: RateMarkup?,
  unrecorded_changes: List<UnrecordedChange>,
}

// The reply keeps the name that this list had before the taxable value was in it.
pub Staircase is Json { unrecorded_changes as "new_headings" }

export query since(
  _user: User,
  db: State,
  number: PacketNumber,
  chosen: Measure? = none,
) -> Staircase {
  // It starts from the packet that was asked for.
  claim succeeds == (db.packets.row(number) is not none)
  claim if succeeds {
    result.packet.number == number and result.packet.is_true_to(db)
  }

  // Once the draft has a revenue line, a member gets the view that they chose. It opens on taxes if
  // their copy has a revenue line too.
  claim if succeeds {
    usual = if result.packet.totals.has_revenue { Measure.taxes } else { Measure.spending }
    result.has_revenue == db.lines.entries().any(row => row.1.side is :revenue)
      and result.measure == if result.has_revenue { chosen else usual } else { Measure.spending }
  }

  // In each view, the old figure plus the steps is today's figure, to the cent.
  claim if succeeds and db.is_balanced() {
    result.printed.units + result.steps.sum(step => step.difference.units) == result.today.units
  }

  // Those come from the packet's own totals, and from the sums of today's lines.
  claim if succeeds and db.packets.row(number) is some(held) {
    result.printed.units == cents_of(result.measure, held.spending.units, held.revenue.units)
      and result.today.units
        == cents_of(result.measure, db.cents_in_lines(:spending), db.cents_in_lines(:revenue))
  }

  // No entry that belongs in the view is left out, not even two that cancel each other, and none is
  // shown twice. Each step has its entry's line, author, date, reason and amounts.
  claim if succeeds and db.packets.row(number) is some(held) {
    are_steps_between(result.steps, db, result.measure, held.last_entry, db.entries.size())
  }

  // So a town with no revenue sees every entry in its one view.
  claim if succeeds and db.is_one_history() and not result.has_revenue {
    every entry in result.packet.last_entry + 1..=db.entries.size() {
      if entry >= 1 { result.steps.any(step => step.change.number == entry) }
    }
  }

  // The running total on a step is the packet's figure plus the steps so far.
  claim if succeeds { are_running_totals(result.steps, result.printed) }

  // It's also what the register had come to by then, so taxes are always spending less revenue.
  claim if succeeds and db.is_balanced() {
    every step in result.steps {
      step.total_after.units == cents_after(db, result.measure, step.change.number)
    }
  }

  // Each later packet that's marked has its own totals.
  claim if succeeds {
    every cover in result.later_packets { cover.number > number and cover.is_true_to(db) }
  }

  // A copy with its markups penciled in is today's draft, line by line.
  claim if succeeds and db.is_one_history() and db.packets.row(number) is some(held) {
    every id: LineId {
      markups.line_as_penciled(held, result.markups, id) == markups.line_as_drafted(db, id)
    }
  }

  // A line is marked up once, only if it differs, and with what's really there to cross out.
  claim if succeeds and db.is_one_history() and db.packets.row(number) is some(held) {
    result.markups.all_distinct(markup => markup.line)
      and every markup in result.markups { markup.is_true_to(db, held) }
  }

  // A member has no ids to go by, so a markup names the heading that's on their paper.
  claim if succeeds and db.packets.row(number) is some(held) {
    every markup in result.markups { markup.can_be_found_in(held, db) }
  }

  // A subtotal or a total is marked up just if it differs from the copy, or is missing from it.
  claim if succeeds and db.packets.row(number) is some(held) {
    markups.are_subtotal_markups(result.subtotal_markups, db, held)
  }

  claim every in_draft: Totals {
    if succeeds and db.has_totals(in_draft) {
      markups.are_total_markups(result.total_markups, result.packet.totals, in_draft)
    }
  }

  // So is the rate, and it's crossed out if there's none today.
  claim every in_draft: Totals {
    if succeeds and db.has_totals(in_draft) {
      markups.is_rate_markup(result.rate_markup, result.packet.totals, in_draft)
    }
  }

  // No line has to be penciled in that isn't explained by a step, in each view that has its side.
  claim if succeeds and db.is_balanced() and db.is_one_history() {
    every markup in result.markups {
      if belongs_in(result.measure, markup.side) {
        result.steps.any(step => step.change.line == markup.line)
      }
    }
  }

  packet = packets.saved_packet(db, number)
  (cover, today) = (Cover(db, number, packet), db.totals())
  usual = if cover.totals.has_revenue { Measure.taxes } else { Measure.spending }
  measure = if today.has_revenue { chosen else usual } else { Measure.spending }
  printed = cover.totals.figure(measure)
  steps = steps_after(db, packet.last_entry, measure, printed)
  to_mark = markups.line_markups(db, packet)

  // The step that explains a markup is its line's latest entry.
  prove every markup in to_mark {
    if db.is_balanced() and db.is_one_history() and belongs_in(measure, markup.side) {
      db.lines.row(markup.line) is some(line)
        and packet.last_entry < line.last_entry <= db.entries.size()
        and db.entries.row(line.last_entry)?.side == markup.side
        and steps.any(step => step.change.number == line.last_entry)
    }
  }

  Staircase {
    packet: cover,
    has_revenue: today.has_revenue,
    measure,
    printed,
    steps,
    today: today.figure(measure),
    later_packets: db.packets.all().after(number).map(row => Cover(db, row.key(), row.value())),
    markups: to_mark,
    subtotal_markups: markups.subtotal_markups(db, packet),
    total_markups: markups.total_markups(cover.totals, today),
    rate_markup: markups.rate_markup(cover.totals, today),
    unrecorded_changes: unrecorded.changes_since(packet, db),
  }
}

fn steps_after(db: State, start: EntryNumber, measure: Measure, printed: Usd) -> List<Step> {
  spec end = db.entries.size()
  spec is_sound =
    db.is_balanced() and 0 <= start <= end and printed.units == cents_after(db, measure, start)
  claim are_steps_between(result, db, measure, start, end)
  claim are_running_totals(result, printed)
  claim if is_sound {
    printed.units + result.sum(step => step.difference.units) == cents_after(db, measure, end)
      and every step in result {
        step.total_after.units == cents_after(db, measure, step.change.number)
      }
  }

  var steps = List<Step>(), total = printed
  for previous in start..db.entries.size() {
    invariant are_steps_between(steps, db, measure, start, previous)
    invariant are_running_totals(steps, printed)
    invariant total.units == printed.units + steps.sum(step => step.difference.units)
    invariant if is_sound {
      total.units == cents_after(db, measure, previous) and every step in steps {
        step.total_after.units == cents_after(db, measure, step.change.number)
      }
    }

    change = Change(db, previous + 1)
    difference = effect(measure, change.side, change.difference) else continue
    total += difference
    steps.push(Step { number: change.number - start, change, difference, total_after: total })
  }

  steps
}

// How far a change to a line moves a total. It's none if that total leaves out the line's side.
table effect(measure: Measure, side: Side, change: Usd) -> Usd? {
  :taxes    | :spending | _ => change
  :taxes    | :revenue  | _ => -change
  :spending | :spending | _ => change
  :revenue  | :revenue  | _ => change
  _         | _         | _ => none
}

// ## What the claims on steps mean

spec fn cents_of(measure: Measure, spending: Int, revenue: Int) -> Int {
  match measure {
    :taxes => spending - revenue
    :spending => spending
    :revenue => revenue
  }
}

spec fn cents_after(db: State, measure: Measure, number: EntryNumber) -> Int {
  cents_of(measure, db.cents_after(:spending, number), db.cents_after(:revenue, number))
}

spec fn belongs_in(measure: Measure, side: Side) -> Bool {
  measure is :taxes or (measure is :revenue) == (side is :revenue)
}

// They're the entries after `start` and up to `end` that belong in this view, each once and in
// order.
spec fn are_steps_between(
  steps: [Step],
  db: State,
  measure: Measure,
  start: EntryNumber,
  end: EntryNumber,
) -> Bool {
  are_in_order = every i in 1..steps.size { steps[i - 1].number < steps[i].number }
  leave_none_out = every number in start + 1..=end {
    if db.entries.row(number) is some(entry) and belongs_in(measure, entry.side) {
      steps.any(step => step.change.number == number)
    }
  }

  are_in_order and leave_none_out and every step in steps {
    start < step.change.number <= end and step.is_true_to(db, measure, start)
  }
}

spec fn are_running_totals(steps: [Step], printed: Usd) -> Bool {
  every i, step in steps {
    step.total_after.units == printed.units + steps[..i + 1].sum(it => it.difference.units)
  }
}

// Its number doesn't depend on the view. In taxes, more revenue is a step down.
spec fn Step.is_true_to(self, db: State, measure: Measure, start: EntryNumber) -> Bool {
  is_reversed = measure is :taxes and @change.side is :revenue
  @change.is_true_to(db)
    and belongs_in(measure, @change.side)
    and @number == @change.number - start
    and @difference.units
      == if is_reversed { -@change.difference.units } else { @change.difference.units }
}
