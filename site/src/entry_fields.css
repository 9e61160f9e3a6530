.amount { height: auto; padding-block: 0.5rem; font-size: 1.5rem; font-weight: 800 }
.comparison { margin-top: 0.4rem; font-weight: 700 }
textarea { min-height: 5rem }
