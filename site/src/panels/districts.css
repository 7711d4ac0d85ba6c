.districts { width: 32rem; background: var(--paper); }
nav { display: grid; }

.district {
  display: flex;
  align-items: center;
  gap: 0.9rem;
  padding: 0.4rem;
  border-radius: 10px;
  color: inherit;
  text-decoration: none;
}

.district:hover { background: var(--shade); }
.summary { display: grid; line-height: 1.35; }
.sent { color: var(--route); font-size: 0.875rem; }
strong { font: 700 1.15rem var(--font-heading); }
svg { flex: none; width: min(7rem, 24vw); border-radius: 7px; background: var(--land); }
polyline { fill: none; stroke: light-dark(#a8d0d8, #1c4560); stroke-width: 80; }
line { stroke: var(--route); stroke-width: 18; stroke-linecap: round; }
