.department { display: grid; gap: 0.6rem }
.yours { border: 2px solid var(--primary) }
.heading { display: flex; flex-wrap: wrap; align-items: baseline; justify-content: space-between; gap: 0.2rem 1rem }
.heading :is(h2, h3, p) { margin: 0; overflow-wrap: anywhere }
.subtotal { font-size: min(1.5rem, 6vw); font-weight: 800 }
.side-heading .subtotal { font-size: 1.25rem }
.add { justify-self: start }

ul { margin: 0; padding: 0; list-style: none }

li {
  display: flex;
  flex-wrap: wrap;
  align-items: center;
  justify-content: end;
  gap: 0.3rem 1rem;
  margin: 0;
  padding-block: 0.6rem;
  border-top: 1px solid var(--border);
}

.name { display: flex; flex: 1 1 10rem; flex-wrap: wrap; align-items: center; gap: 0.2rem 0.6rem; overflow-wrap: anywhere }
.name a { min-width: 3rem; color: inherit } /* An old line may have no name that shows. */
.amount { font-weight: 600 }
.fresh { padding: 0.1rem 0.6rem; border-radius: 1rem; background: var(--paper); color: var(--ink); font-size: 0.78rem }

/* On a phone, a name has a row to itself unless it only has to share with its amount. */
@media (max-width: 40rem) {
  li:has(> button, .fresh) > .name { flex-basis: 100% }
}
