// The staircase as a list, from the packet's total down to today's.
import locale
import ../../share/money { Usd }
import ../../share/totals { Measure }
import ../../src/packets { Cover }
import ../../src/staircase { Staircase, Step }
import ./change_card { ChangeCard }
import ./wording

pub view Steps(stairs: Staircase) {
  <ol class="steps">
    <Landing
      packet={stairs.packet}
      measure={stairs.measure}
      label="Your {stairs.packet.name} packet says"
    />
    for i, step in stairs.steps {
      <LaterPackets stairs={stairs} steps_taken={i}/>
      <li id="step-{step.number}" class="step card" tabindex="-1">
        <span class="marker {wording.direction(step.difference)}">"{step.number}"</span>
        <ChangeCard
          change={step.change}
          difference={step.difference}
          effect={if stairs.measure is :taxes { effect_on_taxes(step) } else { none }}
        >
          <small class="running money">"New total {wording.total(step.total_after)}"</small>
        </ChangeCard>
      </li>
    }
    <LaterPackets stairs={stairs} steps_taken={stairs.steps.size}/>
  </ol>
  <Sum stairs={stairs}/>
}

// Revenue moves taxes the opposite way, so its step says why.
fn effect_on_taxes(step: Step) -> Text? {
  if step.change.side is :spending or step.difference == 0 { return none }
  (size, before, after) =
    (money.short(step.difference.abs()), step.total_after - step.difference, step.total_after)
  (brought, raised) = if step.difference < 0 { ("more", "less") } else { ("less", "more") }
  outcome = if after < 0 {
    "there's nothing to raise, and {money.short(-after)} is left over"
  } else if before < 0 {
    "what was left over is gone, and there's {money.short(after)} to raise"
  } else {
    "there's {size} {raised} to raise"
  }

  "Brings in {size} {brought}, so {outcome}."
}

// Marks where other packets were issued, so that a member can tell what a neighbor's copy has.
view LaterPackets(stairs: Staircase, steps_taken: Int) {
  (last, next) =
    (stairs.steps.get(steps_taken - 1)?.change.number, stairs.steps.get(steps_taken)?.change.number)

  for packet in stairs.later_packets if is_between(packet, last, next) {
    day = locale.moment_date(packet.issued_at, :month_and_day)
    <Landing
      packet={packet}
      measure={stairs.measure}
      label="{packet.name} was printed here, on {day}"
    />
  }
}

// The packet takes in the entry `last`, but not `next`. Each is none at its end of the staircase.
fn is_between(packet: Cover, last: Int?, next: Int?) -> Bool {
  (last else 0) <= packet.last_entry < (next else Int.max_value())
}

view Landing(packet: Cover, measure: Measure, label: Str) {
  <li class="landing paper-{packet.color.name}">
    <span>{label}</span>
    <strong class="money">{wording.total(packet.totals.figure(measure))}</strong>
  </li>
}

// The arithmetic, for anyone who'd like to check it.
view Sum(stairs: Staircase) {
  differences = stairs.steps.map(step => step.difference)
  (rises, cuts) = (differences.filter(it => it > 0), differences.filter(it => it < 0))
  figure = if stairs.has_revenue { stairs.measure.name } else { "total" }
  (ups, downs) = match stairs.measure {
    :taxes =>
      (rises.size.with_noun("step up", "steps up"), cuts.size.with_noun("step down", "steps down"))
    :spending => (rises.size.with_noun("increase", "increases"), cuts.size.with_noun("cut", "cuts"))
    :revenue =>
      (rises.size.with_noun("increase", "increases"), cuts.size.with_noun("decrease", "decreases"))
  }

  <div class="card sum">
    <h2>"It adds up, to the cent"</h2>
    <dl>
      <Term label="{stairs.packet.name} {figure}" amount={stairs.printed}/>
      <Term label="Plus {ups}" amount={rises.sum(it => it)} class="up"/>
      <Term label="Less {downs}" amount={cuts.sum(it => -it)} class="down"/>
      <Term label="Today's {figure}" amount={stairs.today} class="answer"/>
    </dl>
  </div>
}

view Term(label: Str, amount: Usd, ...div) {
  <div ...><dt>{label}</dt><dd class="money">{wording.total(amount)}</dd></div>
}
