.big-figure { position: relative; display: inline-flex; align-items: baseline; line-height: 1; white-space: pre }
.numerals { display: inline-flex; translate: 0 0.11em }
.word { font-size: 0.5em; font-weight: 800 }

svg {
  width: auto;
  height: 1em;
  fill: none;
  stroke: currentColor;
  stroke-width: 15;
  stroke-linecap: round;
  stroke-linejoin: round;
}
