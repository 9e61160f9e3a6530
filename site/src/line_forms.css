.newer { display: grid; gap: 0.2rem }
.newer p { margin: 0 }
.newer strong { font-size: min(1.8rem, 80vw / var(--characters)); font-weight: 800 }

/* The margin brings the buttons into sight with it. */
.refusal, .refusal > :global(*) { scroll-margin-bottom: 6.5rem }
.refusal p { margin: 0; color: inherit }
.refusal p + p { margin-top: 0.4rem }

/* A phone on its side has width to spare, and no height. */
@media (max-height: 30rem) {
  .asks-again { width: 40rem }
}
