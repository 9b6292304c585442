.funnel { display: block; width: 100%; max-width: 30rem; overflow: visible; }
text { font-size: 10.5px; fill: var(--muted-foreground); dominant-baseline: middle; }
.label { text-anchor: end; text-transform: capitalize; }
.elapsed { text-anchor: middle; font-weight: 600; fill: var(--foreground); }
.grid { stroke: var(--border); }
.now { stroke: var(--input); }

.band { fill: color-mix(in oklab, var(--price) 55%, var(--card)); shape-rendering: crispEdges; }
.doubt { fill: url(#hatch); }
.stripe { fill: var(--left); }
.full-price { stroke: var(--foreground); stroke-dasharray: 3 3; }
.diamond { fill: var(--card); stroke: var(--foreground); stroke-width: 1.5; }
.quote { fill: var(--quoted); stroke: var(--card); stroke-width: 1.5; }

.call.is-answered { fill: var(--price); }
.call.is-pending { fill: var(--card); stroke: var(--price); }
.call.is-failed { fill: var(--left); }
