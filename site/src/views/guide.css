.guide { width: min(32rem, 100vw); max-width: none; }

header { display: flex; align-items: center; justify-content: space-between; }
h3 { margin: 1.25rem 0 0.5rem; font-size: 0.9rem; }

.terms { display: grid; grid-template-columns: 9.5rem 1fr; gap: 0.3rem 0.5rem; margin: 0; font-size: 0.85rem; }
dt { color: var(--foreground); }
dd { margin: 0; }
