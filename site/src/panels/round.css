hgroup { outline: none; }
h2 { font-size: 1.45rem; }
p { margin: 0; }
.parcels { font-weight: 700; }
.parcels span { font-size: 0.8rem; font-weight: 400; text-align: end; }
.shaded { padding: 0.6rem 0.75rem; border-radius: 8px; background: var(--shade); }
fieldset { display: grid; grid-template-columns: 1fr 1fr; gap: 0.5rem 0.75rem; margin: 0; padding: 0; border: 0; }
fieldset :global(input) { width: 100%; min-width: 0; }
