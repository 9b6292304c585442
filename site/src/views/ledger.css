.ledger :global(tr) { --row-background: var(--card); }
.ledger :global(:is(th, td)) { white-space: nowrap; }
.caveat { display: block; font-size: 0.78rem; line-height: 1; }

/* Up to this width the rows are cards, and each cell's label is drawn in its padding. */
@media (width > 48rem) {
  .ledger :global(:is(th, td)) { padding-inline: 0.35rem; }
}
