.packets {
  display: grid;
  grid-template-columns: repeat(auto-fill, minmax(min(13rem, 44%), 1fr));
  gap: clamp(0.75rem, 2vw, 1.4rem);
  margin-block: 1.5rem 2rem;
  padding: 0;
  list-style: none;
}

/* A packet is a sheet of colored paper, with a staple in its corner and more sheets behind it. */
.packet {
  position: relative;
  display: flex;
  flex-direction: column;
  gap: 0.2rem;
  height: 100%;
  min-height: clamp(11rem, 24vw, 15rem);
  padding: 2.6rem clamp(0.7rem, 2vw, 1.3rem) 1.1rem;
  border-radius: 0.5rem 1.5rem 1.5rem 1.5rem;
  box-shadow: 0 3px 0 var(--desk), 0 6px 0 #8884, 0 12px 20px -8px #0005;
  background: var(--paper);
  color: var(--ink);
  text-decoration: none;
  transition: translate 0.15s, rotate 0.15s;
}

.packet::before {
  content: "";
  position: absolute;
  inset: 1.2rem auto auto 0.7rem;
  width: 1.6rem;
  height: 0.22rem;
  border-radius: 1rem;
  background: #0006;
  rotate: -38deg;
}

@media (hover: hover) and (prefers-reduced-motion: no-preference) {
  .packet:hover { translate: 0 -5px; rotate: -1deg }
}

.packet strong { font-size: clamp(1.1rem, 2.4vw, 1.55rem); font-weight: 800; line-height: 1.2 }
.packet span { font-size: clamp(0.85rem, 2vw, 1rem) }
.packet span:nth-last-child(2) { margin-bottom: 0.8rem }

.packet .newest {
  position: absolute;
  inset: 0.8rem 0.8rem auto auto;
  padding: 0.1rem 0.6rem;
  border-radius: 1rem;
  background: var(--ink);
  color: #fff;
  font-size: 0.8rem;
}

.packet .count {
  align-self: start;
  margin-top: auto;
  padding: 0.3rem 0.7rem;
  border-radius: 1rem;
  background: #fffb;
  font-size: clamp(0.75rem, 2vw, 0.95rem);
  font-weight: 700;
}
