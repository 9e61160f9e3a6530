// A packet exactly as it was issued, laid out for paper.
import icons { Icon }
import locale
import ../../share/money
import ../../src/packets { Printout, Section }
import ./big_figure { BigFigure }
import ./layout { Shell }

view PrintoutScreen(number: Int) at "/packets/{number}" in Shell {
  live packet = await Server.packets.printout(number)

  <title>"The {@packet.name} packet"</title>
  <div class="row screen-only">
    <a href="/since/{number}">"What has changed since?"</a>
    <button class="primary end" on.click={Window.print()}>
      <Icon name={icons.printer}/>"Print"
    </button>
  </div>
  <article class="sheet paper-{@packet.color.name}">
    <CoverPage packet={@packet}/>
    for section in @packet.sections { <PrintedSection section={section}/> }
    <p class="line total">
      <span>"Total"</span><span class="money">{money.exact(@packet.total)}</span>
    </p>
    <p class="muted">
      "To see what has changed since this was printed, sign in to the budget register and tap {@packet.name}."
    </p>
  </article>
}

view CoverPage(packet: Printout) {
  <div class="cover">
    <p>
      "{packet.town}'s draft budget for {packet.budget_year}" if packet.is_sample { " (sample)" }
    </p>
    <h1>"The {packet.name} packet"</h1>
    <p>"For the meeting on {locale.date(packet.meeting, :full)}"</p>
    <p class="about">"About " <BigFigure amount={packet.total} class="figure"/></p>
    <p>"To the cent, that's {money.exact(packet.total)}."</p>
    if not packet.note.is_blank() { <p class="note">"“{packet.note}”"</p> }
    <p>"Issued by {packet.issued_by} on {locale.moment_date(packet.issued_at, :long)}"</p>
  </div>
}

view PrintedSection(section: Section) {
  <div class="department">
    <h2 class="line">
      <span>{section.name}</span><span class="money">{money.exact(section.total)}</span>
    </h2>
    <ul>
      for line in section.lines {
        <li class="line">
          <span>{line.name}</span><span class="money">{money.exact(line.amount)}</span>
        </li>
      }
    </ul>
  </div>
}
