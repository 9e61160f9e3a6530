figure { display: grid; gap: 0.7rem; margin-inline: 0; container-type: inline-size }
figcaption { display: flex; flex-wrap: wrap; gap: 0.2rem 1.2rem; font-size: 0.9rem }
.up { --swatch: #e2762b }
.down { --swatch: #1f9cb4 }
.level { --swatch: #999 }
.legend { font-weight: 700 }
.legend::before { content: "■ "; color: var(--swatch) }

.ends { display: flex; flex-wrap: wrap; justify-content: space-between; gap: 0.3rem 1rem }
.ends p { display: grid; margin: 0 }
.ends p:last-child { margin-inline-start: auto; text-align: end }
.ends strong { font-size: clamp(0.95rem, 3cqi, 1.5rem); font-weight: 800 }

svg { display: block; overflow: visible }
rect { rx: 7px; stroke: var(--sheet); stroke-width: 2 }
.start { fill: var(--paper) }
.finish { fill: var(--primary) }
.target { fill: transparent; stroke: none }
.pillar { fill: color-mix(in srgb, var(--paper) 28%, var(--sheet)) }
.riser { fill: var(--swatch); stroke-width: 1 }
.stair { cursor: pointer }
.stair:hover .pillar { fill: color-mix(in srgb, var(--paper) 60%, var(--sheet)) }

text { text-anchor: middle; font-weight: 700 }

/* --room is the percentage of the picture's width that each character may take. */
.amount { --size: 0.9rem; fill: currentColor; font-size: min(var(--size), var(--room) * 1.25cqi) }
.place { fill: var(--foreground) }

/* Labels go once the stairs are too narrow for them. */
.crowded .amount { display: none }
.packed .place { font-size: 0.6rem }
.packed .stair:nth-of-type(odd) .place { display: none }
.packed rect { rx: 2px; stroke-width: 0 }

@container (max-width: 52rem) {
  .amount { --size: 0.7rem }
}

@container (max-width: 32rem) {
  .amount { --size: 0.62rem }
  .many .amount, .packed .place { display: none }
  .crowded .place { font-size: 0.55rem }
  rect { rx: 4px }
}
