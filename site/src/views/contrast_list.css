.why { display: grid; grid-template-columns: minmax(0, 1fr); gap: 0.5rem; }
.why > header { display: flex; flex-wrap: wrap; align-items: center; justify-content: space-between; gap: 0.4rem 1rem; }
h3 { margin: 0; font-size: 0.9rem; }
.same { margin: 0; color: var(--muted-foreground); }

.contrasts :global(tr) { --row-background: var(--card); }
button[aria-pressed="true"] { font-weight: 650; }

@media (width > 48rem) {
  .contrasts :global(table :is(th, td)) { padding-inline: 0.35rem; }
}
