.headline { outline: none; }
h2 { font-size: 1.8rem; }
.stamps { display: grid; grid-template-columns: 1fr 1fr; gap: 0.7rem; margin: 0; padding: 0; list-style: none; }

.stamps li {
  display: grid;
  align-content: start;
  gap: 0.15rem;
  margin: 0;
  padding: 0.45rem 0.55rem;
  border: 2px dashed var(--border);
  border-radius: 8px;
  color: var(--muted-foreground);
}

.stamps strong { display: flex; align-items: center; gap: 0.3rem; font-size: 0.8rem; font-weight: 800; text-transform: uppercase; }
.stamps small { color: inherit; font-size: 0.75rem; line-height: 1.25; }
.stamps .earned { border: 4px double; color: var(--route); rotate: -2deg; }
.stamps .earned:nth-child(2), .stamps .earned:nth-child(3) { color: var(--clear); rotate: 1.5deg; }
.stamps li:nth-child(5) { grid-column: 1 / -1; }
.stamps .earned:nth-child(5) { color: var(--subtracted); rotate: 1deg; }
.missed-way { display: grid; margin: -0.5rem 0 0; padding-inline-start: 0.6rem; border-inline-start: 8px solid var(--quickest); }

@media (prefers-reduced-motion: no-preference) {
  .earned { animation: stamp 0.3s ease-in backwards; }
}
