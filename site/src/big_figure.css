.big-figure { position: relative; display: inline-flex; flex-wrap: wrap; align-items: baseline; line-height: 1; white-space: pre }
.numerals { display: inline-flex; translate: 0 0.11em }
.word { font-size: 0.5em; font-weight: 800 }

svg {
  width: auto;
  height: 1em;
  fill: none;
  stroke: currentColor;
  stroke-width: 15;
  stroke-linecap: round;
  stroke-linejoin: round;
}

.today { display: grid; justify-items: center; gap: 0.7rem; padding-block: 1.6rem; text-align: center }
.today p { margin: 0 }
.today .lead { font-size: 1.15rem; font-weight: 700 }
.today .big-figure { font-size: clamp(3.2rem, 11vw, 5.2rem) }
