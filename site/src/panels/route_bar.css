.route-bar {
  display: flex;
  flex-wrap: wrap;
  align-items: center;
  gap: 0.5rem 0.9rem;
  padding: 0.6rem 1rem;
  border-radius: 10px;
  background: var(--paper);
  box-shadow: var(--lift);
}

/* Its height is steady, so that the map above doesn't move as the words change. */
.report { display: grid; align-content: center; flex: 1 1 13rem; min-height: 4.25rem; margin: 0; }
.report strong { font: 700 1.3rem / 1.25 var(--font-heading); }
.report span { color: var(--muted-foreground); line-height: 1.3; }
.tools { display: flex; flex-wrap: wrap; justify-content: end; gap: 0.4rem; margin-inline-start: auto; }

/* Its place is kept while it's empty, so no button moves under the second press of a double click. */
.call-back { flex: 1 0 auto; width: 6rem; white-space: nowrap; }

/* Delivery has fewer tools, and calling back brings the round trip's in their place. */
.call-back.wide { width: 13rem; }

/* Where the tools fit on one line, the report has that room until it's needed. */
@media (min-width: 600px) {
  .call-back:not(:has(button)) { display: none; }
  .route-bar:has(.call-back) .report { flex-basis: 17rem; }
  .route-bar:has(.call-back button) .report { flex-basis: 10.6rem; }
}
