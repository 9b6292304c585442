header { display: flex; flex-wrap: wrap; align-items: center; gap: 0.75rem; }
hgroup { flex: 1 1 16rem; }
h1 { font-size: 1.25rem; letter-spacing: -0.015em; }
hgroup p { margin: 0; color: var(--muted-foreground); }

.mark {
  display: grid;
  place-items: center;
  width: 2.6rem;
  height: 2.6rem;
  border-radius: 0.7rem;
  background: var(--primary);
  color: var(--primary-foreground);
}
.mark :global(svg) { width: 1.4rem; height: 1.4rem; }

.time { display: flex; flex-wrap: wrap; align-items: center; gap: 0.5rem; }
.time .primary { min-width: 6.25rem; }
.clock { margin-inline-end: 0.25rem; font-size: 1.15rem; font-weight: 600; }
