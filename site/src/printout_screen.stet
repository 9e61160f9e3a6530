// A packet exactly as it was issued, laid out for paper.
import icons { Icon }
import locale
import ../../share/bidi { isolated }
import ../../share/money
import ../../share/totals { Side }
import ../../src/packets { Printout, Section }
import ./big_figure { BigFigure }
import ./layout { Shell }
import ./three_totals { BigTaxes, ThreeTotals }

view PrintoutScreen(number: Int) at "/packets/{number}" in Shell {
  live packet = await Server.packets.printout(number)

  <title>"The {@packet.name} packet"</title>
  <div class="row screen-only">
    <a href="/since/{number}">"What has changed since?"</a>
    <button class="primary end" on.click={Window.print()}>
      <Icon name={icons.printer}/>"Print"
    </button>
  </div>
  <article class="sheet paper-{@packet.color.name}">
    <CoverPage packet={@packet}/>
    if @packet.totals.has_revenue {
      <PrintedSide side={:spending} sections={@packet.spending}/>
      <PrintedSide side={:revenue} sections={@packet.revenue}/>
      <div class="closing"><ThreeTotals totals={@packet.totals}/></div>
    } else {
      for section in @packet.spending { <PrintedSection section={section}/> }
      <p class="line total">
        <span>"Total"</span><span class="money">{money.exact(@packet.totals.spending)}</span>
      </p>
    }
    <p class="muted">
      "To see what has changed since this was printed, sign in to the budget register and tap {@packet.name}."
    </p>
  </article>
}

view CoverPage(packet: Printout) {
  <div class="cover">
    <p>
      "{isolated(packet.town)}'s draft budget for {packet.budget_year}"
      if packet.is_sample { " (sample)" }
    </p>
    <h1>"The {packet.name} packet"</h1>
    <p>"For the meeting on {locale.date(packet.meeting, :full)}"</p>
    if packet.totals.has_revenue {
      <div class="cover-totals">
        <BigTaxes totals={packet.totals}/>
        <ThreeTotals totals={packet.totals}/>
      </div>
    } else {
      <p class="about">"About " <BigFigure amount={packet.totals.spending} class="figure"/></p>
      <p>"To the cent, that's {money.exact(packet.totals.spending)}."</p>
    }
    if not packet.note.is_blank() { <p class="note">"“{isolated(packet.note)}”"</p> }
    <p>"Issued by {isolated(packet.issued_by)} on {locale.moment_date(packet.issued_at, :long)}"</p>
  </div>
}

view PrintedSide(side: Side, sections: [Section]) {
  if not sections.is_empty() { <h2 class="side-heading">{side.label}</h2> }
  for section in sections { <PrintedSection section={section} side={side}/> }
}

// Each heading names its `side`, since a sheet of paper may begin with any department.
view PrintedSection(section: Section, side: Side? = none) {
  <div class="department">
    <h2 class="line">
      <span>
        {isolated(section.name)} if side is some(own) { <small>" {own.name}"</small> }
      </span>
      <span class="money">{money.exact(section.total)}</span>
    </h2>
    <ul>
      for line in section.lines {
        <li class="line">
          <span>{isolated(line.name)}</span><span class="money">{money.exact(line.amount)}</span>
        </li>
      }
    </ul>
  </div>
}
