.board { container-type: inline-size; }
ol { margin: 0 -0.5rem; padding: 0; list-style: none; }
ol > li { margin: 0; border-top: 1px solid var(--border); }
ol > li:last-child { border-bottom: 1px solid var(--border); }
.vacant { display: grid; place-items: center; height: 3.3rem; color: var(--muted-foreground); }

.line {
  display: grid;
  grid-template-columns: 10.25rem auto minmax(7.25rem, 1fr) 8.2rem;
  align-items: center;
  gap: 0.5rem clamp(0.5rem, 2cqi, 1.25rem);
  width: 100%;
  min-height: 3.25rem;
  padding: 0.3rem 0.5rem;
  border-radius: 0.4rem;
  text-align: start;
}
.line:hover { background: var(--muted); }
.line[aria-pressed="true"] { box-shadow: inset 0 0 0 1.5px var(--price); }
/* Finished cases fade, so that the open ones stand out. */
.line:not(.open) > * { --price: light-dark(#7590b8, #62789a); }
.line.open { background: color-mix(in oklab, var(--price) 8%, transparent); }

.who, .verdict { display: grid; min-width: 0; line-height: 1.35; white-space: nowrap; }
.who > * { overflow: hidden; text-overflow: ellipsis; }
small { color: var(--muted-foreground); }
.lookups { display: flex; gap: 0.25rem; }
.verdict { justify-items: end; }
.swatch.possible { background: var(--price); }
.legend .tiny { --size: 1.15rem; }

@container (max-width: 34rem) {
  .line { grid-template-columns: auto 1fr auto; padding-block: 0.6rem; }
  .who { grid-area: 1 / 1 / 2 / 3; }
  .verdict { grid-area: 1 / 3; }
  .line > :global(.range) { grid-area: 2 / 2 / 3 / 4; }
}

@media (prefers-reduced-motion: no-preference) {
  .line { animation: arrive 0.4s ease-out; transition: background-color 0.6s; }
}

@keyframes arrive { from { opacity: 0; translate: -0.75rem; } }
