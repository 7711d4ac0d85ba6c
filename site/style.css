@import "stet/look";

@palette { color: #1f5bb5; gray: warm }

:root {
  --font-heading: "Iowan Old Style", "Palatino Linotype", Palatino, "Liberation Serif", serif;
  --font-size: 0.9375rem;
  --navy: #1b2c47;
  --gold: #ffc93c;
  --land: #f1e9d4;
  --paper: #fffdf7;
  --route: #1f5bb5;
  --jam: #c42f1e;
  --clear: #22703f;
  --added: #7442b8;
  --subtracted: #b35f00;
  --quickest: #f45fb0;
  --shade: #f6efdd;
  --lift: 0 2px 12px #0005;
}

@media (prefers-color-scheme: dark) {
  :root {
    --land: #1b2535;
    --paper: #1a2130;
    --route: #86b8ff;
    --jam: #ff8573;
    --clear: #7fd6a0;
    --added: #a57de8;
    --subtracted: #f59a23;
    --shade: #232d40;
    --border: #364158;
  }
}

h2, h3 { font-family: var(--font-heading); }
html, body { background: light-dark(var(--navy), #0b101a); }
.late { color: var(--jam); }
.on-time { color: var(--clear); }

@keyframes stamp {
  from { scale: 2; opacity: 0; }
}

/* A list whose lines have dots between their two ends, as on a bill. */
.leaders { --sign-size: 0.9rem; display: grid; gap: 0.3rem; margin: 0; padding: 0; }
.leaders li { display: flex; align-items: baseline; gap: 0.4rem; margin: 0; }
.leaders li::after { content: ""; flex: 1; border-bottom: 2px dotted var(--border); }
.leaders li > * { order: 1; }
