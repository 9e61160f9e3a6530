.newer { display: grid; gap: 0.2rem; overflow-wrap: anywhere }
.newer p { margin: 0 }
.newer strong { font-size: 1.8rem; font-weight: 800 }
