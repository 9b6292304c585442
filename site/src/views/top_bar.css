header { display: flex; flex-wrap: wrap; align-items: center; gap: 0.75rem; }
hgroup { flex: 1 1 16rem; }
h1 { font-size: 1.25rem; letter-spacing: -0.015em; }
hgroup p { margin: 0; color: var(--muted-foreground); }

.mark {
  display: grid;
  place-items: center;
  width: 2.6rem;
  height: 2.6rem;
  border-radius: 0.7rem;
  background: var(--primary);
  color: var(--primary-foreground);
}
.mark :global(svg) { width: 1.4rem; height: 1.4rem; }

.time { display: flex; flex-wrap: wrap; align-items: center; gap: 0.5rem; }
.time .primary { min-width: 6.25rem; }
.clock { margin-inline-end: 0.25rem; font-size: 1.15rem; font-weight: 600; }

/* Pause has to stay in reach of the ledger, which is a screen further down. */
@media (width > 76rem) {
  header { position: sticky; top: 0; z-index: 5; margin: -0.75rem -0.5rem; padding: 0.75rem 0.5rem; background: var(--page); }
}

@media (max-width: 46rem) {
  hgroup { flex-basis: 12rem; }
  h1 { font-size: 1.1rem; }
  .mark { align-self: start; }
}
