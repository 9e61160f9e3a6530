// The staircase as a list, from the packet's total down to today's.
import locale
import ../../share/money { Usd }
import ../../share/totals { Measure }
import ../../src/packets { Cover }
import ../../src/staircase { Staircase }
import ./change_card { ChangeCard }
import ./wording

pub view Steps(stairs: Staircase) {
  <ol class="steps">
    <Landing packet={stairs.packet} measure={stairs.measure} label="Your {stairs.packet.name} packet says"/>
    for i, step in stairs.steps {
      <LaterPackets stairs={stairs} steps_taken={i}/>
      <li id="step-{step.number}" class="step card" tabindex="-1">
        <span class="marker {wording.direction(step.difference)}">"{step.number}"</span>
        <ChangeCard change={step.change} difference={step.difference}>
          <small class="running money">"New total {wording.total(step.total_after)}"</small>
        </ChangeCard>
      </li>
    }
    <LaterPackets stairs={stairs} steps_taken={stairs.steps.size}/>
  </ol>
  <Sum stairs={stairs}/>
}

// Marks where other packets were issued, so that a member can tell what a neighbor's copy has.
view LaterPackets(stairs: Staircase, steps_taken: Int) {
  (last, next) = (stairs.steps.get(steps_taken - 1)?.change.number, stairs.steps.get(steps_taken)?.change.number)

  for packet in stairs.later_packets if is_between(packet, last, next) {
    day = locale.moment_date(packet.issued_at, :month_and_day)
    <Landing packet={packet} measure={stairs.measure} label="{packet.name} was printed here, on {day}"/>
  }
}

// The packet takes in the entry `last`, but not `next`. Each is none at its end of the staircase.
fn is_between(packet: Cover, last: Int?, next: Int?) -> Bool {
  (last else 0) <= packet.last_entry < (next else Int.max_value())
}

view Landing(packet: Cover, measure: Measure, label: Str) {
  <li class="landing paper-{packet.color.name}">
    <span>{label}</span>
    <strong class="money">{wording.total(packet.totals.figure(measure))}</strong>
  </li>
}

// The arithmetic, for anyone who'd like to check it.
view Sum(stairs: Staircase) {
  differences = stairs.steps.map(step => step.difference)
  (rises, cuts) = (differences.filter(it => it > 0), differences.filter(it => it < 0))

  <div class="card sum">
    <h2>"It adds up, to the cent"</h2>
    <dl>
      <Term label="{stairs.packet.name} total" amount={stairs.printed}/>
      <Term
        label="Plus {rises.size.with_noun("increase", "increases")}"
        amount={rises.sum(it => it)}
        class="up"
      />
      <Term
        label="Less {cuts.size.with_noun("cut", "cuts")}"
        amount={cuts.sum(it => -it)}
        class="down"
      />
      <Term label="Today's total" amount={stairs.today} class="answer"/>
    </dl>
  </div>
}

view Term(label: Str, amount: Usd, ...div) {
  <div ...><dt>{label}</dt><dd class="money">{wording.total(amount)}</dd></div>
}
