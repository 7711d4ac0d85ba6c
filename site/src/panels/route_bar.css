.route-bar {
  --tool-gap: 0.4rem;
  --call-back-width: 6rem;
  display: flex;
  flex-wrap: wrap;
  align-items: center;
  gap: 0.5rem 0.9rem;
  padding: 0.6rem 1rem;
  border-radius: 10px;
  background: var(--paper);
  box-shadow: var(--lift);
}

/* Its height is steady, so that the map above doesn't move as the words change. Its 13rem is the
   least that's worth reading, and needn't agree with any of the widths below. */
.report { display: grid; align-content: center; flex: 1 1 13rem; min-height: 4.25rem; margin: 0; }
.report strong { font: 700 1.3rem / 1.25 var(--font-heading); }
.report span { color: var(--muted-foreground); line-height: 1.3; }
.tools { display: flex; flex-wrap: wrap; justify-content: end; gap: var(--tool-gap); margin-inline-start: auto; }

/* The rules below keep the report and the tools as wide in all, with "Call back" or without, and in
   Delivery too. So the bar wraps alike, and no button moves under a double click's second press. */

/* Its place is kept while it's empty. */
.call-back { flex: 1 0 auto; width: var(--call-back-width); white-space: nowrap; }

/* Calling back from Delivery brings the round trip's tools, so this makes up the difference. On a
   touch screen, "Hint", "Head home" and "Send rider" are 7rem wider than "Head to the customer". */
.call-back.wide { width: calc(var(--call-back-width) + 7rem); }

/* Where the tools fit on one line, the report has that room until it's needed. */
@media (min-width: 600px) {
  .route-bar { --report-width: 17rem; }
  .call-back:not(:has(button)) { display: none; }
  .route-bar:has(.call-back) .report { flex-basis: var(--report-width); }

  .route-bar:has(.call-back button) .report {
    flex-basis: calc(var(--report-width) - var(--call-back-width) - var(--tool-gap));
  }
}
