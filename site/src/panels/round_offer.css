.offer { display: grid; gap: 0.5rem; padding: 0.8rem; border-radius: 8px; background: var(--shade); }
h2, p { margin: 0; }
h2 { font-size: 1.2rem; }
button { width: 100%; background: var(--gold); color: var(--navy); font-weight: 700; }
