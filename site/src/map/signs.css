.sign-button { position: relative; display: flex; min-height: 0; border-radius: 6px; cursor: pointer; }
.sign-button::before { content: ""; position: absolute; inset: -6px; }
.sign-button:hover { scale: 1.15; }

.sign {
  display: block;
  min-width: 1.6em;
  padding: 0.15em 0.3em;
  border: 0.1em solid light-dark(#9b8d70, #8d99b0);
  border-radius: 0.35em;
  background: var(--paper);
  color: var(--foreground);
  font: 700 var(--sign-size, max(11.5px, 1.65cqw)) / 1.1 var(--font-sans);
  text-align: center;
  white-space: nowrap;
}

.penciled { border: 0.12em dashed; color: var(--clear); font-style: italic; rotate: -4deg; }
.jam { border-color: currentColor; color: var(--jam); }
.inked { border-color: var(--clear); background: var(--clear); color: var(--paper); }
.inked.jam { border-color: var(--jam); background: var(--jam); }

@media (prefers-reduced-motion: no-preference) {
  .inked { animation: stamp 0.4s ease-out; }
}

.pad { display: grid; grid-template-columns: repeat(5, 1fr); gap: 0.35rem; }
.pad h2, .pad p, .rub-out { grid-column: 1 / -1; margin: 0; }
.pad p { margin-bottom: 0.3rem; color: var(--muted-foreground); }
.pad button { min-height: 2.6rem; padding: 0; }
