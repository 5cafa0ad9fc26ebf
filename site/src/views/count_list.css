header { display: flex; align-items: baseline; justify-content: space-between; }
small { color: var(--muted-foreground); }

ul { display: grid; gap: 1px; margin: 0.375rem -0.5rem; padding: 0; list-style: none; }
li { margin: 0; }

button {
  display: flex;
  justify-content: space-between;
  gap: 0.5rem;
  width: 100%;
  padding: 0.375rem 0.5rem;
  border-radius: var(--radius);
  font-size: 0.85rem;
  font-variant-numeric: tabular-nums;
}

span { min-width: 0; overflow-wrap: anywhere; }

button:enabled:hover { background: var(--muted); }
button.here:enabled { background: var(--flag); }
button:disabled b { font-weight: 400; }

.stale b { opacity: 0.5; }
