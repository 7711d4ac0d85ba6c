.arrivals { --row-background: var(--paper); flex: none; }
.arrivals :global(td) { height: auto; padding-block: 0.3rem; white-space: normal; vertical-align: baseline; }
.arrivals :global(:is(td, th)) { padding-inline: 0 0.4rem; }
b { display: block; font-size: 0.75rem; line-height: 1.2; }
