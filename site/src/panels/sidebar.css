aside {
  display: flex;
  flex-direction: column;
  min-height: 0;
  border-radius: 10px;
  background: var(--paper);
  box-shadow: var(--lift);
  overflow: clip;
}

.tally { display: grid; grid-template-columns: 1fr 1fr; margin: 0; padding: 0.7rem 1rem; background: var(--shade); }
.tally > div { display: block; }
dt { color: var(--muted-foreground); font-size: 0.75rem; letter-spacing: 0.06em; text-transform: uppercase; }
dd { margin: 0; font: 700 1.8rem / 1.1 var(--font-heading); }
dd small { font-size: 1rem; font-weight: 400; }

/* Where the whole page scrolls, this mustn't, or what's sticky in it wouldn't follow the window. */
.page { display: flex; flex: 1; flex-direction: column; gap: 1rem; margin: 0; padding: 1rem; overflow: var(--section-overflow, visible); }
.sections { flex: none; padding-inline: 1rem; background: var(--shade); }
.nudge { flex: none; width: 100%; background: var(--gold); color: var(--navy); font-weight: 700; }
