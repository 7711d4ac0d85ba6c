.trips { display: grid; gap: 0.5rem; margin: 0 0 auto; padding: 0; list-style: none; }

.trip {
  --picked: var(--added);
  display: grid;
  grid-template-columns: auto 1fr;
  align-items: baseline;
  gap: 0.15rem 0.5rem;
  width: 100%;
  padding: 0.5rem 0.75rem;
  border: 1px solid var(--border);
  border-radius: 8px;
  text-align: start;
  white-space: normal;
  cursor: pointer;
  scroll-margin-bottom: 6rem;
}

.trip:hover { background: var(--shade); }
.trip.subtracted { --picked: var(--subtracted); }
.trip[aria-pressed="true"] { border-color: var(--picked); box-shadow: inset 0 0 0 2px var(--picked); }
strong { font: 700 1.1rem var(--font-heading); }
.times { justify-self: end; }
.way, .fit, .equation { grid-column: 1 / -1; }
.way { color: var(--muted-foreground); }
.equation { font: italic 1.02rem / 1.3 var(--font-heading); }
.fit { font-weight: 600; }
.fit:not(.on-time) { color: var(--subtracted); }

/* However large the text is, it leaves some room to pick a trip. */
.subtraction {
  position: sticky;
  bottom: 0;
  display: grid;
  flex: none;
  max-height: 75dvh;
  margin: 0;
  padding: 0.6rem 0.75rem;
  border-radius: 8px;
  background: var(--shade);
  box-shadow: 0 0.5rem 0 0.8rem var(--paper);
  overflow-y: auto;
}

/* The browser leaves a picked trip's colors to us, so all of it has to keep to the theme's pair. */
@media (forced-colors: active) {
  .trip[aria-pressed="true"] { background: Highlight; color: HighlightText; }
  .trip[aria-pressed="true"] * { color: inherit; }
  .subtraction { border: 1px solid; }
}
