.todays-totals { display: grid; justify-items: center; gap: 1.2rem; padding-block: 1.6rem }
.todays-totals .big-taxes { justify-items: center; font-size: clamp(3.2rem, 11vw, 5.2rem) }

.big-taxes { display: grid; gap: 0.6rem; font-size: clamp(2.6rem, 9vw, 4rem) }
.big-taxes p { margin: 0; color: inherit; font-size: 1.15rem; font-weight: 700 }

.three-totals { display: grid; grid-template-columns: none; gap: 0.3rem; width: 100%; max-width: 28rem; margin: 0 }
.three-totals > div { display: flex; flex-wrap: wrap; gap: 0 1rem }
dt, dd { margin: 0; color: inherit; font: inherit }
dd { margin-inline-start: auto; font-variant-numeric: tabular-nums; text-align: end }
dd, .tax-rate { overflow-wrap: anywhere }
.taxes { padding-top: 0.4rem; border-top: 3px double; font-weight: 800 }
.tax-rate { width: 100%; max-width: 28rem; margin: 0; color: inherit }
