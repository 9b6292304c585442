.lookup-mark {
  --size: 1.85rem;
  position: relative;
  display: inline-grid;
  flex: none;
  place-items: center;
  width: var(--size);
  height: var(--size);
  border: 2px solid transparent;
  border-radius: 50%;
  color: var(--muted-foreground);
}
.lookup-mark :global(svg) { width: calc(var(--size) / 2); height: calc(var(--size) / 2); }

.is-given { background: var(--secondary); }
.is-skipped { border: 1.5px dashed var(--input); }
.is-answered { background: var(--price); color: var(--card); }
.is-failed { background: var(--destructive-soft); border-color: var(--left); color: var(--destructive); }
.is-unavailable { border: 1.5px dashed var(--left); color: var(--destructive); }

.is-asking, .is-abandoned {
  border-width: 3px;
  background:
    linear-gradient(var(--card), var(--card)) padding-box,
    conic-gradient(currentColor var(--progress), var(--accent) 0) border-box;
}
.is-asking { color: var(--price); }

/* A slash marks an answer that never came, so that color isn't the only sign. */
.is-failed::after, .is-unavailable::after, .is-abandoned::after {
  content: "";
  position: absolute;
  width: 100%;
  border-top: 1.5px solid;
  rotate: -45deg;
}
