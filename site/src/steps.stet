// The staircase as a list, from the packet's total down to today's.
import locale
import ../../share/money { Usd }
import ../../src/packets { Cover }
import ../../src/staircase { Staircase }
import ./change_card { ChangeCard }
import ./wording

pub view Steps(stairs: Staircase) {
  <ol class="steps">
    <Landing packet={stairs.packet} label="Your {stairs.packet.name} packet says"/>
    for i, step in stairs.steps {
      <LaterPackets stairs={stairs} steps_taken={i}/>
      <li id="step-{i + 1}" class="step card" tabindex="-1">
        <span class="marker {wording.direction(step.difference)}">"{i + 1}"</span>
        <ChangeCard change={step}>
          <small class="running money">"New total {money.exact(step.total_after)}"</small>
        </ChangeCard>
      </li>
    }
    <LaterPackets stairs={stairs} steps_taken={stairs.steps.size}/>
  </ol>
  <Sum stairs={stairs}/>
}

// Marks where other packets were issued, so that a member can tell what a neighbor's copy has.
view LaterPackets(stairs: Staircase, steps_taken: Int) {
  for packet in stairs.later_packets if packet.changes_since == stairs.steps.size - steps_taken {
    day = locale.moment_date(packet.issued_at, :month_and_day)
    <Landing packet={packet} label="{packet.name} was printed here, on {day}"/>
  }
}

view Landing(packet: Cover, label: Str) {
  <li class="landing paper-{packet.color.name}">
    <span>{label}</span>
    <strong class="money">{money.exact(packet.totals.spending)}</strong>
  </li>
}

// The arithmetic, for anyone who'd like to check it.
view Sum(stairs: Staircase) {
  differences = stairs.steps.map(step => step.difference)
  (rises, cuts) = (differences.filter(it => it > 0), differences.filter(it => it < 0))

  <div class="card sum">
    <h2>"It adds up, to the cent"</h2>
    <dl>
      <Term label="{stairs.packet.name} total" amount={stairs.packet.totals.spending}/>
      <Term
        label="Plus {rises.size.with_noun("increase", "increases")}"
        amount={rises.sum(it => it)}
        class="up"
      />
      <Term
        label="Less {cuts.size.with_noun("cut", "cuts")}"
        amount={cuts.sum(it => -it)}
        class="down"
      />
      <Term label="Today's total" amount={stairs.today} class="answer"/>
    </dl>
  </div>
}

view Term(label: Str, amount: Usd, ...div) {
  <div ...><dt>{label}</dt><dd class="money">{money.exact(amount)}</dd></div>
}
