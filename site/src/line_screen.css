.history { display: grid; gap: 0.7rem; padding: 0; list-style: none }
.corrected { border-style: dashed; border-width: 2px }
