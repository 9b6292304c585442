.trial-rows :global(tr) { --row-background: var(--card); }
.policy small { display: block; font-size: 0.78rem; font-weight: 400; color: var(--muted-foreground); }

.is-cheaper { font-weight: 600; color: var(--success); }
.is-dearer { font-weight: 600; color: var(--destructive); }
.is-too_early, .is-unclear { color: var(--muted-foreground); }

/* Up to this width the rows are cards, and the console's has no difference or verdict to label. */
@media (width <= 48rem) {
  .trial-rows :global(tbody tr:first-child > :nth-last-child(-n + 2)) { display: none; }
}

/* Past it, words wrap so that the verdict is never cut off. */
@media (width > 48rem) {
  .trial-rows :global(table :is(th, td)), .trial-rows :global(th *) { white-space: normal; }
  .trial-rows :global(table :is(th, td)) { padding-inline: 0.35rem; }
  .policy { display: block; max-width: 9.5rem; }
}
@media (width > 56rem) {
  .difference { white-space: nowrap; }
}
