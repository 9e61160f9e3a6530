.sign-in > p { text-align: center }
.sign-in { width: 100%; max-width: 26rem; margin: 6vh auto 0 }
hgroup { display: grid; justify-items: center; gap: 0.5rem; text-align: center }
hgroup :global(.logo) { width: 4rem; height: 4rem }
h1 { font-size: 1.7rem }
