.caption, .dollars, .times { font-size: 0.78rem; color: var(--muted-foreground); }
.chart { display: grid; grid-template-columns: 2.2rem minmax(0, 1fr); gap: 2px 0.4rem; margin: 0.25rem 0.6rem 0 0; }
.dollars { display: grid; align-content: space-between; justify-items: end; margin-block: 0 0.4rem; line-height: 0; }
.times { grid-column: 2; display: flex; justify-content: space-between; }
.times span { display: flex; justify-content: center; width: 0; }

.plot { position: relative; height: 7.5rem; margin-bottom: 0.4rem; cursor: crosshair; }
.plot svg { display: block; width: 100%; height: 100%; overflow: visible; }
.grid, polyline { fill: none; vector-effect: non-scaling-stroke; }
.grid { stroke: var(--border); }
polygon { fill: var(--expense); fill-opacity: 0.88; }
polyline { stroke: var(--foreground); stroke-width: 1.5; stroke-dasharray: 4 3; }
.cursor { position: absolute; inset-block: 0; border-left: 1px solid var(--foreground); pointer-events: none; }

.service { display: grid; place-items: center end; color: var(--muted-foreground); }
.service :global(svg) { width: 0.8rem; height: 0.8rem; }
.strip { position: relative; isolation: isolate; height: 0.9rem; }
.spell {
  position: absolute;
  inset-block: 0;
  container-type: inline-size;
  overflow: hidden;
  border-radius: 2px;
  font-size: 0.66rem;
  font-weight: 600;
  line-height: 0.9rem;
  text-indent: 0.3rem;
}
.is-healthy { background: var(--muted); color: var(--muted-foreground); font-weight: 400; }
.is-slow, .is-flaky { --trouble: var(--referred); }
.is-down { --trouble: var(--left); }
.spell:not(.is-healthy) { min-width: 3px; background: color-mix(in oklab, var(--trouble) 40%, var(--card)); }

/* Brief trouble lies over its neighbors, in full color. Where it's crowded, each kind has a lane. */
.spell.brief { z-index: 1; border-radius: 1px; background: var(--trouble); }
.crowded.is-slow { inset-block: 0 68%; }
.crowded.is-down { inset-block: 34%; }
.crowded.is-flaky { inset-block: 68% 0; }

/* A spell that's too short for its word shows only its color. */
@container (max-width: 2.6rem) {
  .spell span { opacity: 0; }
}

.readout { justify-content: space-between; }
.readout li { display: grid; grid-template-columns: auto auto; gap: 0 0.35rem; }
.readout b { grid-column: 2; color: var(--foreground); font-size: 0.9rem; font-weight: 600; }
.dashes { width: 1rem; border-top: 1.5px dashed var(--foreground); }
