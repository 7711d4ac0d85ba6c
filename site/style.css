@import "stet/look";

@palette { color: #1f4f8f; gray: warm }

:root {
  --font-heading: "Iowan Old Style", "Palatino Linotype", Palatino, Georgia, "Liberation Serif", serif;
  --land: light-dark(#f1e9d4, #1b2535);
}

body { background: var(--land); }
