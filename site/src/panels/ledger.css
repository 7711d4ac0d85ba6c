p { margin: -0.5rem 0 0; font-size: 0.85rem; }
.ledger { --row-background: var(--paper); flex: none; }
.ledger :global(td) { height: auto; padding-block: 0.35rem; white-space: normal; }
.ledger :global(:is(td, th)) { padding-inline: 0 0.9rem; }
