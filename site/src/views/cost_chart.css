.caption, .dollars, .times { font-size: 0.78rem; color: var(--muted-foreground); }
.chart { display: grid; grid-template-columns: 2.2rem minmax(0, 1fr); gap: 2px 0.4rem; margin: 0.25rem 0.6rem 0 0; }
.dollars { display: grid; align-content: space-between; justify-items: end; margin-block: 0 0.4rem; line-height: 0; }
.times { grid-column: 2; display: flex; justify-content: space-between; }
.times span { display: flex; justify-content: center; width: 0; }

.plot { position: relative; height: 7.5rem; margin-bottom: 0.4rem; cursor: crosshair; }
.plot svg { display: block; width: 100%; height: 100%; overflow: visible; }
.grid, polyline { fill: none; vector-effect: non-scaling-stroke; }
.grid { stroke: var(--border); }
polygon { fill: var(--expense); fill-opacity: 0.88; }
polyline { stroke: var(--foreground); stroke-width: 1.5; stroke-dasharray: 4 3; }
.cursor { position: absolute; inset-block: 0; border-left: 1px solid var(--foreground); pointer-events: none; }

.readout { justify-content: space-between; }
.readout li { display: grid; grid-template-columns: auto auto; gap: 0 0.35rem; }
.readout b { grid-column: 2; color: var(--foreground); font-size: 0.9rem; font-weight: 600; }
.dashes { width: 1rem; border-top: 1.5px dashed var(--foreground); }
