p { margin: -0.5rem 0 0; font-size: 0.85rem; }
.ledger { --row-background: var(--paper); flex: none; }
