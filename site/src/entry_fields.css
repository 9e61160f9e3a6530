.amount { height: auto; padding-block: 0.5rem; font-size: min(1.5rem, 5.8vw); font-weight: 800 }
.comparison { margin-top: 0.4rem; font-weight: 700 }
textarea { min-height: 5rem }
