.corners { position: absolute; inset: 0; pointer-events: none; }

.corner {
  position: relative;
  display: grid;
  place-items: center;
  width: 2.3em;
  height: 2.3em;
  min-height: 0;
  border: 0.14em solid var(--route);
  border-radius: 50%;
  background: var(--paper);
  color: var(--route);
  font: 700 max(11.5px, 1.6cqw) / 1 var(--font-sans);
  cursor: pointer;
  pointer-events: auto;
  touch-action: none;
  transition: scale 0.15s;
}

/* A finger gets a larger target than the one that it sees. */
.corner::before { content: ""; position: absolute; inset: -0.6em; border-radius: 50%; }
.corner:hover { scale: 1.12; }

.depot {
  width: 1.9em;
  height: 1.9em;
  border: 0.08em solid var(--navy);
  border-radius: 0.45em;
  background: var(--gold);
  color: var(--navy);
  font-size: max(17px, 2.7cqw);
}

.corner[aria-current] { box-shadow: 0 0 0 0.7cqw color-mix(in srgb, var(--route) 30%, transparent); }
.corner[aria-current]:not(.depot) { background: var(--route); color: var(--paper); }

.customer {
  position: absolute;
  bottom: 78%;
  left: 78%;
  display: flex;
  padding: 0.2em;
  border: 0.08em solid var(--navy);
  border-radius: 50% 50% 50% 0;
  background: var(--gold);
  color: var(--navy);
  font-size: 1.25em;
}

.corner:disabled { opacity: 1; pointer-events: none; }
