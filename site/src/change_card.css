.change { display: flex; flex: 1; flex-wrap: wrap; justify-content: space-between; gap: 0.5rem 1.5rem; min-width: 0 }
.story { display: grid; flex: 1 1 18rem; gap: 0.25rem; min-width: 0; overflow-wrap: anywhere }
h3 { display: flex; flex-wrap: wrap; align-items: center; gap: 0.2rem 0.6rem; font-size: 1.15rem; font-weight: 750 }
h3 a { color: inherit; text-decoration: none }
h3 a:hover { text-decoration: underline }
.story > p { margin: 0 }
.story > .reason { margin-block: 0.25rem; font-size: 1.08rem; white-space: pre-line }
.what, .byline { font-size: 0.92rem }
.effect { font-weight: 700 }
.figures { display: grid; align-content: start; justify-items: end; gap: 0.2rem }

/* On a phone, the margins and a step's marker take 7.2rem of the window. */
.difference { font-size: min(1.6rem, 1.4 * (100vw - 7.2rem) / var(--characters)); font-weight: 800; line-height: 1.1 }

@media (max-width: 40rem) {
  .figures { flex-basis: 100%; justify-items: start }
}
