.help { width: 38rem; background: var(--paper); }
h2 { outline: none; }
p { color: var(--foreground); }
