.range { display: grid; grid-template-columns: 1fr 1.6rem; gap: 0.3rem 0.7rem; align-items: center; }
.prices { grid-column: 1 / -1; font-weight: 600; white-space: nowrap; }
.track, .cap { position: relative; height: 0.7rem; }
.track { margin-inline-start: 0.45rem; }
.cap { border-radius: 3px; }

/* The track and the range reach past their ends, so that a single price still shows as a dot. */
.track::before, .possible { position: absolute; inset-block: 0; margin-inline: -0.45rem; border-radius: 1rem; }
.track::before { content: ""; inset-inline: 0; background: var(--secondary); }
.possible { background: var(--price); }
.truth { position: absolute; top: 50%; translate: -50% -50%; }

@media (prefers-reduced-motion: no-preference) {
  .possible { transition: left 0.5s ease-out, right 0.5s ease-out; }
}
