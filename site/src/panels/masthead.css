header { display: flex; flex-wrap: wrap; grid-column: 1 / -1; align-items: center; gap: 0.5rem; color: #fdf6e3; }
h1 { display: flex; align-items: center; gap: 0.4rem; margin: 0 auto 0 0; font-size: 1.6rem; }
h1 :global(svg) { color: var(--gold); }
button { background: #ffffff1c; color: inherit; outline-color: var(--gold); }
button:hover { background: #ffffff33; }
