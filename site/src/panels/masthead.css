header { display: flex; flex-wrap: wrap; grid-column: 1 / -1; align-items: center; gap: 0.5rem; color: #fdf6e3; }
h1 { display: flex; align-items: center; gap: 0.4rem; margin: 0 auto 0 0; font-size: 1.6rem; }
h1 :global(svg) { color: var(--gold); }
button { background: #ffffff1c; color: inherit; outline-color: var(--gold); }
button:hover { background: #ffffff33; }

@media (max-width: 600px) {
  header { gap: 0.3rem; }
  h1 { margin-inline-start: 0.2rem; font-size: 1.1rem; }
  h1 :global(svg), [aria-haspopup] :global(svg:first-child) { display: none; }
  [aria-haspopup] { padding-inline: 0.5rem; font-size: 0.8rem; }
}
