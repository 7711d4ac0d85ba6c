@import "stet/look";

@palette { color: #1f5bb5; gray: warm }

:root {
  --font-heading: "Iowan Old Style", "Palatino Linotype", Palatino, "Liberation Serif", serif;
  --navy: #1b2c47;
  --gold: #ffc93c;
  --land: light-dark(#f1e9d4, #1b2535);
  --paper: light-dark(#fffdf7, #1a2130);
  --route: light-dark(#1f5bb5, #86b8ff);
  --jam: light-dark(#c42f1e, #ff8573);
  --clear: light-dark(#22703f, #7fd6a0);
  --lift: 0 2px 12px #0005;
}

body { background: light-dark(var(--navy), #0b101a); }
.late { color: var(--jam); }
.on-time { color: var(--clear); }

@keyframes stamp {
  from { scale: 2; opacity: 0; }
}
