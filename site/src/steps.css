.steps { display: grid; gap: 0.7rem; margin: 0; padding: 0; list-style: none }
.step { display: flex; gap: clamp(0.7rem, 2vw, 1.2rem); padding: 1.1rem; scroll-margin-block: 6rem }
.step:focus { outline: 3px solid var(--primary); outline-offset: 1px }
.running { color: var(--muted-foreground); font-size: 0.85rem }

.marker {
  display: grid;
  flex: none;
  place-items: center;
  min-width: 2.2rem;
  height: 2.2rem;
  border-radius: 0.7rem;
  background: color-mix(in srgb, currentColor 14%, transparent);
  font-weight: 800;
}

.landing {
  display: flex;
  flex-wrap: wrap;
  justify-content: space-between;
  gap: 0 1rem;
  padding: 0.7rem 1.15rem;
  border-radius: 1rem;
  background: var(--paper);
  color: var(--ink);
}

.sum { display: grid; gap: 0.8rem; max-width: 30rem; width: 100%; margin-inline-start: auto }
.sum dl { display: grid; grid-template-columns: none; gap: 0.4rem; margin: 0 }
.sum dl > div { display: flex; flex-wrap: wrap; justify-content: space-between; gap: 0 1rem }
.sum :is(dt, dd) { margin: 0; color: inherit; font: inherit }
.answer { padding-top: 0.6rem; border-top: 3px double; font-size: 1.15rem; font-weight: 800 }
