// What has changed since the packet that a member is holding.
import icons { Icon }
import locale
import widgets/tabs
import ../../share/bidi { isolated }
import ../../share/money { Usd }
import ../../share/tax_rate
import ../../share/totals { Measure }
import ../../src/staircase { Staircase }
import ../../src/unrecorded { UnrecordedChange }
import ./big_figure { BigFigure }
import ./layout { Shell }
import ./markups { Markups }
import ./stair_drawing { StairDrawing }
import ./steps { Steps }
import ./wording

table Reading | label: Str {
  steps       | "Step by step"
  markups     | "Mark up your copy"
}

view StaircaseScreen(
  number: Int,
  edit reading: Reading = :steps,
  edit showing: Measure? = none,
) at "/since/{number}" in Shell {
  live stairs = await Server.staircase.since(number, @showing)

  <title>"Since the {@stairs.packet.name} packet"</title>
  <nav><a class="back" href="/"><Icon name={icons.arrow_left}/>"Pick another color"</a></nav>
  if @stairs.has_revenue {
    <div class="segmented measures" role="group" aria-label="Which total to follow">
      for measure in Measure.all {
        <button aria-pressed={measure == @stairs.measure} on.click={@showing = measure}>
          {measure.label}
        </button>
      }
    </div>
  }
  <Headline stairs={@stairs}/>
  if not @stairs.unrecorded_changes.is_empty() {
    <div class="card stack unrecorded">
      for i, change in @stairs.unrecorded_changes key i { <p>{describe(change)}</p> }
    </div>
  }
  if @stairs.packet.changes_since > 0 or @stairs.rate_markup is not none {
    <tabs.Tabs
      id="readings"
      aria-label="Ways to read the changes"
      items={Reading.all}
      selected={@reading}
      on.select={@reading = value}
    >
      view label(tab) { {tab.label} }
    </tabs.Tabs>
    <tabs.Panel id="readings" class="stack">
      match @reading {
        :steps => {
          <StairDrawing stairs={@stairs} on.pick={Window.focus("step-{value}")}/>
          <Steps stairs={@stairs}/>
        }
        :markups => <Markups stairs={@stairs}/>
      }
    </tabs.Panel>
  }
}

view Headline(stairs: Staircase) {
  packet = stairs.packet
  (lead, figure) = verdict(stairs)

  <div class="headline paper-{packet.color.name}">
    <div>
      <h1>"Since the {packet.name} packet"</h1>
      <p>
        "Printed {locale.moment_date(packet.issued_at, :month_and_day)}, for the {wording.meeting(packet.meeting)}."
      </p>
      <a href="/packets/{packet.number}">"Read it as it was printed"</a>
    </div>
    <div class="verdict">
      <p>{lead}</p>
      <BigFigure amount={figure} class="figure"/>
    </div>
    if stairs.has_revenue and not asides(stairs).is_empty() {
      <p class="asides">{asides(stairs).join(" ")}</p>
    }
  </div>
}

// A sentence, and the big figure that ends it.
fn verdict(stairs: Staircase) -> (Text, Usd) {
  (today, difference) = (stairs.today, stairs.today - stairs.printed)
  after = "After {stairs.steps.size.with_noun("change", "changes")}"
  moved = "{if difference > 0 { "up" } else { "down" }} by{hedge(difference)}"
  if not stairs.has_revenue {
    if stairs.packet.is_up_to_date {
      return ("Nothing has changed. Your copy is up to date, at about", today)
    }

    if stairs.steps.is_empty() {
      return ("No figure has changed. The total is still about", today)
    }

    if difference == 0 { return ("{after}, the total is still about", today) }
    return ("{after}, the budget is {moved}", difference)
  }

  subject = match stairs.measure {
    :taxes if today < 0 => "what's left over"
    :taxes => "what's to be raised by taxes"
    :spending => "spending"
    :revenue => "revenue"
  }

  if stairs.packet.is_up_to_date {
    ("Nothing has changed. Your copy is up to date, and {subject} is{hedge(today)}", today)
  } else if stairs.steps.is_empty() {
    ("With no steps, {subject} is still{hedge(today)}", today)
  } else if difference == 0 {
    ("{after}, {subject} is still{hedge(today)}", today)
  } else if stairs.printed < 0 or today < 0 {
    // Taxes stop at $0, so they haven't moved by the whole difference.
    ("{after}, {subject} is now{hedge(today)}", today)
  } else {
    ("{after}, {subject} is {moved}", difference)
  }
}

fn hedge(amount: Usd) -> Str {
  if money.rounded(amount) == amount.abs() { "" } else { " about" }
}

// What this view, or the member's copy, leaves out.
fn asides(stairs: Staircase) -> List<Text> {
  var found = List<Text>()
  if stairs.measure is not :taxes {
    other_side = if stairs.measure is :spending { "Revenue" } else { "Spending" }
    count = stairs.packet.changes_since - stairs.steps.size
    found.push(
      "{other_side} has {if count == 0 { "no changes" } else { count.with_noun("change", "changes") }}."
    )
  }

  if not stairs.packet.totals.has_revenue {
    found.push("Your copy listed no revenue, so its revenue counts as $0.")
  }

  found
}

fn describe(change: UnrecordedChange) -> Text {
  match change {
    :town(printed, today) =>
      "The town's name is now “{isolated(today)}”. Your copy says “{isolated(printed)}”."
    :year(printed, today) => "The budget is now for {today}. Your copy says {printed}."
    :department(printed, today) =>
      "The department that your copy calls “{isolated(printed)}” is now “{isolated(today)}”."
    :taxable_value(printed, today) => {
      now = match today {
        some(value) => "The taxable value is now {tax_rate.value_text(value)}."
        none => "There's now no taxable value, and so no tax rate."
      }

      match printed {
        some(value) => "{now} Your copy says {tax_rate.value_text(value)}."
        none => "{now} Your copy has none."
      }
    }
  }
}
