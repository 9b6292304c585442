.service { display: grid; place-items: center end; color: var(--muted-foreground); }
.service :global(svg) { width: 0.8rem; height: 0.8rem; }
.strip { position: relative; isolation: isolate; height: 0.9rem; }
.spell {
  position: absolute;
  inset-block: 0;
  container-type: inline-size;
  overflow: hidden;
  border-radius: 2px;
  font-size: 0.66rem;
  font-weight: 600;
  line-height: 0.9rem;
  text-indent: 0.3rem;
}
.is-healthy { background: var(--muted); color: var(--muted-foreground); font-weight: 400; }
.is-slow, .is-flaky { --trouble: var(--referred); }
.is-down { --trouble: var(--left); }

/* health_strip.stet sets the least width, which it also needs to tell which spells are crowded. */
.spell:not(.is-healthy) { min-width: var(--least-width); background: color-mix(in oklab, var(--trouble) 40%, var(--card)); }

/* Brief trouble lies over its neighbors, in full color. Where it's crowded, each kind has a lane. */
.spell.brief { z-index: 1; border-radius: 1px; background: var(--trouble); }
.crowded.is-slow { inset-block: 0 68%; }
.crowded.is-down { inset-block: 34%; }
.crowded.is-flaky { inset-block: 68% 0; }

/* A spell that's too short for its word shows only its color. */
@container (max-width: 2.6rem) {
  .spell span { opacity: 0; }
}
