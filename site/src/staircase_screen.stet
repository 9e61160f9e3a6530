// What has changed since the packet that a member is holding.
import icons { Icon }
import locale
import widgets/tabs
import ../../share/money
import ../../src/headings { NewHeading }
import ../../src/staircase { Staircase }
import ./big_figure { BigFigure }
import ./layout { Shell }
import ./markups { Markups }
import ./stair_drawing { StairDrawing }
import ./steps { Steps }
import ./wording

table Reading | label: Str {
  steps       | "Step by step"
  markups     | "Mark up your copy"
}

view StaircaseScreen(number: Int, edit reading: Reading = :steps) at "/since/{number}" in Shell {
  live stairs = await Server.staircase.since(number, :spending)

  <title>"Since the {@stairs.packet.name} packet"</title>
  <nav><a class="back" href="/"><Icon name={icons.arrow_left}/>"Pick another color"</a></nav>
  <Headline stairs={@stairs}/>
  if not @stairs.new_headings.is_empty() {
    <div class="card stack new-headings">
      for i, heading in @stairs.new_headings key i { <p>{describe(heading)}</p> }
    </div>
  }
  if not @stairs.steps.is_empty() {
    <tabs.Tabs
      id="readings"
      aria-label="Ways to read the changes"
      items={Reading.all}
      selected={@reading}
      on.select={@reading = value}
    >
      view label(tab) { {tab.label} }
    </tabs.Tabs>
    <tabs.Panel id="readings" class="stack">
      match @reading {
        :steps => {
          <StairDrawing stairs={@stairs} on.pick={Window.focus("step-{value}")}/>
          <Steps stairs={@stairs}/>
        }
        :markups => <Markups markups={@stairs.markups}/>
      }
    </tabs.Panel>
  }
}

view Headline(stairs: Staircase) {
  (packet, count) = (stairs.packet, stairs.steps.size)
  difference = stairs.today - stairs.printed

  <div class="headline paper-{packet.color.name}">
    <div>
      <h1>"Since the {packet.name} packet"</h1>
      <p>
        "Printed {locale.moment_date(packet.issued_at, :month_and_day)}, for the {wording.meeting(packet.meeting)}."
      </p>
      <a href="/packets/{packet.number}">"Read it as it was printed"</a>
    </div>
    <div class="verdict">
      if packet.is_up_to_date {
        <p>"Nothing has changed. Your copy is up to date, at about"</p>
        <BigFigure amount={stairs.today} class="figure"/>
      } else if count == 0 {
        <p>"No figure has changed. The total is still about"</p>
        <BigFigure amount={stairs.today} class="figure"/>
      } else if difference == 0 {
        <p>"After {count.with_noun("change", "changes")}, the total is still about"</p>
        <BigFigure amount={stairs.today} class="figure"/>
      } else {
        way = if difference > 0 { "up" } else { "down" }
        hedge = if money.rounded(difference) == difference.abs() { "" } else { " about" }
        <p>"After {count.with_noun("change", "changes")}, the budget is {way} by{hedge}"</p>
        <BigFigure amount={difference} class="figure"/>
      }
    </div>
  </div>
}

fn describe(heading: NewHeading) -> Text {
  match heading {
    :town(printed, today) => "The town's name is now “{today}”. Your copy says “{printed}”."
    :year(printed, today) => "The budget is now for {today}. Your copy says {printed}."
    :department(printed, today) =>
      "The department that your copy calls “{printed}” is now “{today}”."
  }
}
