.scenarios { display: grid; grid-template-columns: 1fr 1fr; gap: 0.35rem; }
.scenarios > :first-child { grid-column: 1 / -1; }
.scenarios > button { padding-inline: 0.25rem; white-space: nowrap; }
.scenarios > [aria-pressed="true"] { background: var(--primary); color: var(--primary-foreground); }

.service { display: grid; gap: 0.3rem; padding-top: 0.7rem; border-top: 1px solid var(--border); }
.service > header { display: flex; align-items: center; gap: 0.4rem; margin-bottom: 0.15rem; }
h3 { flex: 1; margin: 0; font-size: 0.9rem; white-space: nowrap; }
h3 small { font-weight: 400; color: var(--muted-foreground); }

.health { font-size: 0.75rem; font-weight: 600; }
.health-healthy { color: var(--success); }
.health-slow, .health-flaky { color: var(--warning); }
.health-down { color: var(--destructive); }

.slider { grid-template-columns: 3.4rem minmax(0, 1fr) 2.9rem; align-items: center; gap: 0 0.5rem; font-weight: 400; }
.slider input { grid-column: 2; width: 100%; min-height: 1.4rem; height: 1.4rem; }
.slider .name { font-size: 0.82rem; color: var(--muted-foreground); }
.slider .amount { font-weight: 600; text-align: end; white-space: nowrap; }

.policy .slider { grid-template-columns: 1fr auto; }
.policy .slider input { grid-area: 2 / 1 / 3 / 3; }
