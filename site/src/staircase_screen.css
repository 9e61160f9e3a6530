.back { display: inline-flex; align-items: center; gap: 0.4rem; text-decoration: none }

.headline {
  display: grid;
  gap: 1.2rem;
  padding: clamp(1.2rem, 3.5vw, 2rem);
  border-radius: 1.6rem;
  background: var(--paper);
  color: var(--ink);
}

.headline h1 { margin-bottom: 0.3rem; color: inherit }
.verdict { display: flex; flex-wrap: wrap; align-items: baseline; gap: 0.3rem 1rem }
.verdict p { font-size: 1.25rem; font-weight: 600 }
.figure { font-size: clamp(3.2rem, 9vw, 4.8rem) }
