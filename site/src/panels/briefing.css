.briefing { display: grid; gap: 0.8rem; }
h2 { margin: 0; font-size: 1.45rem; line-height: 1.2; }
p { margin: 0; color: var(--muted-foreground); }
ol { display: grid; gap: 0.8rem; margin: 0; padding: 0; list-style: none; }
li { position: relative; padding-inline-start: 2.3rem; counter-increment: step; }

li::before {
  content: counter(step);
  position: absolute;
  inset: 0.1rem auto auto 0;
  width: 1.6rem;
  border-radius: 50%;
  background: var(--gold);
  color: var(--navy);
  font: 700 0.9rem / 1.6rem var(--font-sans);
  text-align: center;
}
