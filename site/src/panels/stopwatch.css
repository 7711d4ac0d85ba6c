.stopwatch { flex: none; width: 3.4rem; fill: none; }
.crown, .face { stroke: #b98a1d; stroke-width: 4; stroke-linecap: round; }
.face { fill: #fffdf7; }
.swept { stroke: #ffe49a; stroke-width: 22; rotate: -90deg; }
.ticks { stroke: var(--navy); stroke-width: 4; stroke-dasharray: 0.5 4.5; stroke-dashoffset: 0.25; }
.hand { stroke: #c42f1e; stroke-width: 2; stroke-linecap: round; }
.hub { fill: var(--navy); }
.running .swept { opacity: 0; }
.running .hand { animation: spin 0.9s linear infinite; }

@keyframes spin {
  to { rotate: 1turn; }
}
