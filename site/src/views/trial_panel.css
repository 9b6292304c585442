.running { display: flex; flex-wrap: wrap; align-items: center; gap: 0.5rem; }
.running > p { flex: 1 1 20rem; margin: 0; outline: none; color: var(--muted-foreground); }
.progress { margin: 0; font-weight: 600; }
