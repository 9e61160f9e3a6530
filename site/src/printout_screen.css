.sheet > * { margin-block: 0 1.4rem; overflow-wrap: anywhere }

@media screen {
  .sheet { padding: clamp(1rem, 4vw, 2.5rem); border: 1px solid var(--border); border-radius: 0.6rem; background: var(--sheet) }
}

/* Browsers leave backgrounds off paper unless they're asked, and this color is the packet's name. */
.cover {
  display: grid;
  gap: 0.4rem;
  padding: clamp(1rem, 4vw, 2rem);
  border-radius: 1.2rem;
  background: var(--paper);
  color: var(--ink);
  print-color-adjust: exact;
}

.cover > * { margin: 0; color: inherit }
.cover .about { margin-block: 0.6rem; font-weight: 700 }
.cover .cover-totals { display: grid; gap: 0.8rem; margin-block: 0.6rem }
.figure { font-size: clamp(2.6rem, 9vw, 4rem) }
.note { font-size: 1.1rem; white-space: pre-line }

.sheet > .side-heading { margin-block: 2rem 0.8rem; font-size: 1.6rem; font-weight: 800; break-after: avoid }
.closing { display: grid; justify-items: end; gap: 0.8rem; font-size: 1.15rem; break-inside: avoid }

.department { break-inside: avoid }
ul { margin: 0; padding: 0; list-style: none }
.line { display: flex; align-items: baseline; justify-content: space-between; gap: 1rem }
li.line { margin: 0; padding-block: 0.35rem; border-bottom: 1px solid var(--border) }
h2.line { margin: 0; padding-bottom: 0.35rem; border-bottom: 4px solid var(--paper); font-size: 1.15rem }
h2.line small { font-size: inherit; font-weight: 400 }
.total { flex-wrap: wrap; gap: 0 1rem; max-width: none; padding-top: 0.7rem; border-top: 4px double; font-size: min(1.4rem, 6vw); font-weight: 800 }
