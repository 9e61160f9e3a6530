@import "stet/look";

/* The frame is a quiet ink blue, so that the packets' colors are what stands out. */
@palette { color: #33499c; gray: warm }

:root {
  --radius: 14px;
  --font-size: 17px;
  --spacing: 4.5px;
  --font-sans: ui-rounded, "SF Pro Rounded", Nunito, "Varela Round", system-ui, sans-serif;
  --font-heading: var(--font-sans);

  --desk: light-dark(#fdf8ef, #1b1917);
  --sheet: light-dark(#fff, #272421);
  --ink: #26211c; /* for text on a packet's color, which is light in dark mode too */

  /* More spending isn't wrong and less isn't right, so these aren't red and green. */
  --up: light-dark(#ad4a08, #ffb071);
  --down: light-dark(#0a6d82, #72d3e8);
}

@media screen {
  html, body, .shell { background: var(--desk) }
  .card { background: var(--sheet) }
}

.shell > main.flow { max-width: 66rem }
h1 { font-size: clamp(1.7rem, 4.5vw, 2.4rem); font-weight: 800; line-height: 1.15 }
h2 { font-size: 1.35rem; font-weight: 750 }
hgroup > p { font-size: 1.1rem }

/* The packets' colors, each light enough for black text. share/colors.stet has their names. */
.paper-tangerine { --paper: #ffab5c }
.paper-bluebird { --paper: #86c5ff }
.paper-lemonade { --paper: #ffe566 }
.paper-bubblegum { --paper: #ffa8d2 }
.paper-spearmint { --paper: #8be3ae }
.paper-lilac { --paper: #cdb0ff }
.paper-watermelon { --paper: #ff8a85 }
.paper-lagoon { --paper: #6fdde3 }
.paper-butterscotch { --paper: #e8c088 }
.paper-key_lime { --paper: #cdec6b }

/* A name may be 80 letters with no space, and mustn't push an amount off the screen. */
hgroup, dialog :is(h2, p, fieldset), .list li > div, .unrecorded, [data-kind] { overflow-wrap: anywhere }
.list small { white-space: normal }

/* A table's rows are cards until it has room for its columns. Then its text and its columns of
   words shrink with it, so that the amounts always fit. */
.data-table table { font-size: min(1em, 1.85cqi) }
.data-table thead th { font-size: min(0.88rem, 1em) }
.data-table td.wrap { min-width: 15.5cqi; overflow-wrap: anywhere }
.data-table:has(th:nth-child(6)) td.wrap { min-width: 11cqi }

/* Cards keep their size. In a narrow one, an amount that doesn't fit beside its label goes under it. */
@media screen {
  @container (width < 45rem) {
    .data-table table { font-size: 1em }
  }

  @container (width < 26rem) {
    .data-table td.numeric { display: flex; flex-wrap: wrap; padding-inline-start: 0 }
    .data-table td.numeric::before { margin-inline: 0 8px }
  }
}

.up { color: var(--up) }
.down { color: var(--down) }

/* An amount moves to the next line whole, and is only broken if it's longer than a whole line.
   A large one gives its length in --characters, so that it can be set smaller first. */
.money { display: inline-block; flex: none; max-width: 100%; font-variant-numeric: tabular-nums; overflow-wrap: anywhere }

.signed-out { visibility: hidden }
.sign-in-again { width: 26rem; border: 0; background: none; box-shadow: none }
.sign-in-again[open] { display: grid; gap: 1rem }
.sign-in-again > .row { order: -1 }
.sign-in-again::backdrop { background: var(--desk) }

@media print {
  .screen-only, .shell > header { display: none }
  .data-table table { font-size: min(1em, 1.7vw) }
}
