.issued { display: grid; gap: 0.7rem; padding: 0; list-style: none }
.issued li { display: flex; flex-wrap: wrap; align-items: center; gap: 0.6rem 1.1rem; margin: 0; padding: 1rem 1.2rem }
.issued li > div:first-of-type { flex: 1 1 12rem }
.issued :is(h2, p) { margin: 0 }
.issued h2 a { color: inherit }
.swatch { width: 2.8rem; height: 3.5rem; border-radius: 0.2rem 0.7rem 0.7rem; background: var(--paper) }
.figures { display: grid; justify-items: end; margin-inline-start: auto }
.figures strong { font-size: 1.2rem }

.next { display: flex; flex-wrap: wrap; gap: 1.5rem }
.next form { flex: 2 1 18rem; align-content: start; margin: 0 }

.preview {
  display: grid;
  flex: 1 1 18rem;
  align-content: center;
  gap: 0.4rem;
  padding: 1.5rem;
  border-radius: 0.5rem 1.5rem 1.5rem;
  background: var(--paper);
  color: var(--ink);
}

.preview > * { margin: 0; color: inherit }
.preview.roomy { flex-basis: 22rem; gap: 0.8rem }
.preview h2 { font-size: 2rem; font-weight: 800 }
.preview strong { font-size: min(1.3rem, 4.8vw) }
