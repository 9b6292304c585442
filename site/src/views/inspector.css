.follow { font-size: 0.82rem; font-weight: 400; color: var(--muted-foreground); }
.summary { display: grid; grid-template-columns: minmax(0, 1fr); align-content: start; gap: 0.75rem; }
.whose { margin: 0; padding: 0.35rem 0.6rem; border-radius: 0.4rem; background: var(--selected); }
.whose small { display: block; font-size: 0.78rem; color: var(--muted-foreground); }
h3 { margin: 0; font-size: 1.2rem; }
.person p { min-height: 2lh; margin: 0; font-size: 0.85rem; color: var(--muted-foreground); }

.facts { display: grid; grid-template-columns: 1.35fr 0.85fr 1.25fr; gap: 0.5rem; min-height: 3.6rem; margin: 0; }
.facts dt, .facts .note { font-size: 0.78rem; font-weight: 400; }
.facts dd { margin: 0; font-weight: 650; white-space: nowrap; }
.facts .note:not(.tone-left) { color: var(--muted-foreground); }

.answers { display: grid; gap: 0.5rem; margin: 0; padding: 0; list-style: none; }
.answers li { display: grid; grid-template-columns: auto 1fr; align-items: center; gap: 0.05rem 0.6rem; margin: 0; }
.answers li > :global(.lookup-mark) { grid-row: span 2; }
.answers small { font-size: 0.78rem; color: var(--muted-foreground); }

.grades { display: grid; grid-template-columns: repeat(4, 1fr); gap: 0.2rem; font-size: 0.78rem; text-align: center; }
.grades > * { padding: 0.05rem 0; border-radius: 0.3rem; }
.grades del { background: var(--muted); color: var(--muted-foreground); }
.grades b { background: color-mix(in oklab, var(--price) 20%, var(--card)); font-weight: 600; }
.grades .certain { background: var(--price); color: var(--card); }

/* At these widths the inspector has a row to itself. */
@media (46rem < width <= 76rem) {
  aside.panel { grid-template-columns: 1fr 1fr; column-gap: 2rem; }
  aside > header, aside > .empty { grid-column: 1 / -1; }
}
