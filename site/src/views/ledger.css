.ledger :global(tr) { --row-background: var(--card); }
.ledger :global(:is(th, td)) { padding-inline: 0.35rem; white-space: nowrap; }
