.decisions { padding-top: 0.7rem; border-top: 1px solid var(--border); }
header { display: flex; align-items: baseline; justify-content: space-between; margin-bottom: 0.4rem; }
h3 { margin: 0; font-size: 0.9rem; }
small { font-size: 0.78rem; color: var(--muted-foreground); }

ol { display: grid; gap: 0.7rem; margin: 0; padding: 0; list-style: none; font-size: 0.82rem; }
li { display: grid; gap: 2px; margin: 0; }
p { margin: 0; }
.prompt { font-weight: 600; }
time { display: inline-block; min-width: 2.75rem; font-weight: 400; color: var(--muted-foreground); }

/* Each option's background is a bar as long as its cost. */
.option {
  --bar: var(--secondary);
  display: grid;
  grid-template-columns: 1rem 1fr auto;
  align-items: center;
  gap: 0.25rem;
  margin-inline-start: 3rem;
  padding: 0.05rem 0.35rem;
  border-radius: 0.3rem;
  background: linear-gradient(to right, var(--bar) var(--share), transparent 0);
  color: var(--muted-foreground);
}
.option.chosen {
  --bar: color-mix(in oklab, var(--price) 24%, var(--card));
  box-shadow: inset 0 0 0 1px var(--bar);
  color: var(--foreground);
  font-weight: 600;
}
.option :global(svg) { width: 0.85rem; height: 0.85rem; }
.move { grid-column: 2; }
.barred { margin-inline-start: 3.35rem; font-size: 0.76rem; color: var(--muted-foreground); }
