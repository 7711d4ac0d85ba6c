.trail { fill: none; stroke-linecap: round; stroke-linejoin: round; }
.line { stroke: var(--route); stroke-width: 8; }
.dots { stroke: var(--paper); stroke-width: 3; stroke-dasharray: 0.1 15.9; }
.preview { opacity: 0.3; }

/* One is wider than the other, so that both show on a street that they share. */
.added .line { stroke: var(--added); stroke-width: 13; }
.subtracted .line { stroke: #f59a23; stroke-width: 6; }

/* This too is wide, since the way that the player took is drawn over it. */
.quickest .line { stroke: var(--quickest); stroke-width: 17; }

@media (prefers-reduced-motion: no-preference) {
  .dots { animation: march 0.7s linear infinite; }
}

@keyframes march {
  to { stroke-dashoffset: -16; }
}
