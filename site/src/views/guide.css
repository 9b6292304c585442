.rules { display: grid; gap: 0.45rem; margin: 0; padding: 0; list-style: none; font-size: 0.82rem; line-height: 1.35; }
.rules li { display: flex; gap: 0.5rem; margin: 0; }
.rules :global(svg) { flex: none; margin-top: 0.05rem; color: var(--success); }

.guide { width: min(50rem, 100vw - 2rem); max-width: none; }
.guide header { display: flex; align-items: center; justify-content: space-between; }
.guide h2 { margin: 0; }
.guide h3 { margin: 1.1rem 0 0; font-size: 1rem; }
.guide p { margin: 0.4rem 0; color: var(--foreground); }
.guide :global(dl.shortcuts) { columns: 18rem; column-gap: 2rem; }
