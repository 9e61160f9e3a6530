// The staircase as a picture: one stair for each change, between the packet's total and today's.
import locale
import ../../share/money { Usd }
import ../../src/staircase { Staircase, Step }
import ./stair_layout { floor }
import ./wording

// `on.pick` hears the number of a stair that's tapped. The list of steps has all that's here, so a
// screen reader or a keyboard doesn't have to go through it twice.
pub view StairDrawing(stairs: Staircase, on.pick: Int) {
  count = stairs.steps.size
  treads = stair_layout.treads([stairs.printed] + stairs.steps.map(step => step.total_after))

  // Widths are percentages. The stairs share what's left between the two landings.
  landing = max(8.0, 100.0 / F64(count + 2))
  width = (100.0 - 2.0 * landing) / F64(max(count, 1))

  <figure
    class="card paper-{stairs.packet.color.name}"
    class.many={count > 5}
    class.crowded={count > 12}
    class.packed={count > 22}
  >
    <div class="ends">
      <End label="{stairs.packet.name} said" total={stairs.printed}/>
      <End label="Today it's" total={stairs.today}/>
    </div>
    <svg
      width="100%"
      height={floor}
      role="img"
      aria-label="A staircase of {count.with_noun("change", "changes")}"
    >
      <rect class="start" x="0" y={treads[0]} width="{landing}%" height={floor - treads[0]}/>
      for i, step in stairs.steps {
        <Stair
          step={step}
          left={landing + width * F64(i)}
          width={width}
          from={treads[i]}
          to={treads[i + 1]}
          on.click={on.pick(step.number)}
        />
      }
      <rect
        class="finish"
        x="{100.0 - landing}%"
        y={treads[count]}
        width="{landing}%"
        height={floor - treads[count]}
      />
    </svg>
    if count > 0 {
      <figcaption>
        <span class="legend up">"Went up"</span>
        <span class="legend down">"Came down"</span>
        <span class="muted">"Tap a stair to read about it. The picture doesn't start at $0."</span>
      </figcaption>
    }
  </figure>
}

view End(label: Str, total: Usd) {
  <p>{label} <strong class="money">{wording.total(total)}</strong></p>
}

// The riser spans the change, and stands on a pillar that goes down to the floor.
view Stair(step: Step, left: F64, width: F64, from: Int, to: Int, ...g) {
  (top, bottom, middle) = (min(from, to), max(from, to), left + width / 2.0)
  label = brief(step.difference)

  <g class="stair {wording.direction(step.difference)}" role="presentation" ...>
    <title>
      "{wording.line_name(step.change.line_name, step.change.side)}: {money.signed(step.difference)}"
    </title>
    <rect class="target" x="{left}%" y="0" width="{width}%" height={floor}/>
    <rect class="pillar" x="{left}%" y={bottom} width="{width}%" height={floor - bottom}/>
    // Even a change of a cent is thick enough to see.
    <rect class="riser" x="{left}%" y={top} width="{width}%" height={max(bottom - top, 4)}/>
    <text class="amount" x="{middle}%" y={top - 9} style.--room={width / F64(label.char_count())}>
      {label}
    </text>
    <text class="place" x="{middle}%" y={floor - 14}>"{step.number}"</text>
  </g>
}

// Short enough to fit above a stair, as in "+$13K".
fn brief(difference: Usd) -> Text {
  if difference.abs() < 1 { return money.signed(difference) }
  "{if difference > 0 { "+" } else { "−" }}${locale.compact(difference.abs())}"
}
