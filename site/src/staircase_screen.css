.back { display: inline-flex; align-items: center; gap: 0.4rem; text-decoration: none }

.headline {
  display: flex;
  flex-wrap: wrap;
  align-items: center;
  justify-content: space-between;
  gap: 1.2rem 2rem;
  padding: clamp(1.2rem, 3.5vw, 1.8rem);
  border-radius: 1.6rem;
  background: var(--paper);
  color: var(--ink);
}

.headline > div { flex: 1 1 20rem }
.headline > .verdict { flex: 0 1 auto }
.headline h1 { margin-bottom: 0.4rem; color: inherit }
.headline a { color: inherit }
.verdict { display: grid; gap: 0.5rem }
.verdict p { margin: 0; font-size: 1.1rem; font-weight: 700 }
.figure { font-size: clamp(3.2rem, 9vw, 5rem) }
.headline > .asides { flex-basis: 100%; max-width: none; margin: 0; color: inherit; font-weight: 700 }

.measures { display: flex; max-width: 30rem }
.measures button { flex: 1; min-height: 2.8rem; padding-inline: 0.3rem; font-size: 1.1rem }
