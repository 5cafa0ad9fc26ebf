.impact {
  --tone: var(--muted-foreground);
  display: grid;
  gap: 0.625rem;
  padding: 0.75rem;
  border: 1px solid color-mix(in oklab, var(--tone) 30%, transparent);
  border-radius: var(--radius);
  background: color-mix(in oklab, var(--tone) 7%, var(--background));
}

.worse { --tone: var(--worse); }
.better { --tone: var(--better); }

.impact h2 { font-size: 0.8rem; font-weight: 600; }
.impact p { margin: 0.25rem 0 0; }

.headline { margin-block: 0.75rem 0; color: var(--tone); font-size: 1.9rem; font-weight: 700; line-height: 1.2; }

ul { margin: 0.25rem 0 0; padding: 0; font-size: 0.85rem; font-variant-numeric: tabular-nums; }
li { display: flex; justify-content: space-between; gap: 0.5rem; margin: 0; }

.stale { opacity: 0.5; }
.progress { display: flex; align-items: center; gap: 0.375rem; color: var(--muted-foreground); font-size: 0.8rem; }

.review { width: min(44rem, 100vw - 2rem); max-width: none; }
