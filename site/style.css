@import "stet/look";

@palette { color: #1f63c6; gray: cool }

:root {
  --font-size: 14px;
  --page: light-dark(#f1f4f8, #0d1015);
  --price: light-dark(#2a6fd6, #6aa7ff);
  --quoted: light-dark(#1c9464, #43c58f);
  --referred: light-dark(#e09a1b, #efb54a);
  --left: light-dark(#d8464f, #f2747c);
  --mispriced: light-dark(#9061d9, #b692f0);
}

html, body { background: var(--page); font-variant-numeric: tabular-nums; }

.console { display: grid; grid-template-columns: minmax(0, 1fr); gap: 1rem; max-width: 108rem; margin-inline: auto; padding: 1rem clamp(0.6rem, 1.4vw, 1.25rem) 2rem; }

.panel {
  display: grid;
  grid-template-columns: minmax(0, 1fr);
  align-content: start;
  gap: 0.75rem;
  padding: 0.9rem 1rem;
  border: 1px solid var(--border);
  border-radius: 0.75rem;
  background: var(--card);
}
.panel > header { display: flex; flex-wrap: wrap; align-items: center; justify-content: space-between; gap: 0.4rem 1rem; }
.panel h2 { margin: 0; font-size: 1rem; }

.legend { display: flex; flex-wrap: wrap; gap: 0.3rem 0.9rem; margin: 0; padding: 0; list-style: none; font-size: 0.78rem; color: var(--muted-foreground); }
.legend li { display: flex; align-items: center; gap: 0.35rem; margin: 0; }
.swatch { flex: none; width: 0.9rem; height: 0.6rem; border-radius: 3px; }

/* These two mean the same everywhere: a chance of being ineligible, and the full price. */
.hatched { background: repeating-linear-gradient(135deg, var(--left) 0 2px, var(--destructive-soft) 2px 4.5px); }
.truth { width: 0.55rem; height: 0.55rem; border: 1.5px solid var(--foreground); background: var(--card); rotate: 45deg; }

.tone-asking, .tone-waiting { color: var(--primary-text); }
.tone-quoted { color: var(--success); }
.tone-referred { color: var(--warning); }
.tone-left { color: var(--destructive); }

.expense-lookups { --expense: var(--price); }
.expense-mispricing { --expense: var(--mispriced); }
.expense-referrals { --expense: var(--referred); }
.expense-lost { --expense: var(--left); }
.swatch[class*="expense-"] { background: var(--expense); }
