.totals {
  display: grid;
  grid-template-columns: 1.35fr repeat(4, 1fr);
  gap: 1px;
  margin: 0;
  overflow: hidden;
  border: 1px solid var(--border);
  border-radius: 0.75rem;
  background: var(--border);
}
.totals > div { padding: 0.65rem 1rem; background: var(--card); }
.totals > .overall { background: var(--selected); }
dt { display: flex; align-items: center; gap: 0.4rem; font-size: 0.85rem; font-weight: 600; color: var(--foreground); }
dd { margin: 0; }
.figure { font-size: 1.6rem; font-weight: 650; line-height: 1.25; letter-spacing: -0.02em; }
.detail { font-size: 0.82rem; color: var(--muted-foreground); }

@media (max-width: 56rem) {
  .totals { grid-template-columns: 1fr 1fr; }
  .overall { grid-column: 1 / -1; }
}
