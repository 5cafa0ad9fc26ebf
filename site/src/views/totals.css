.totals { display: grid; gap: 0.625rem; }

header { display: flex; align-items: center; justify-content: space-between; }

dl { display: flex; justify-content: space-between; gap: 1rem; margin: 0; }
dl > div { display: block; }
dl > :last-child { text-align: end; }
dt { color: var(--muted-foreground); font-size: 0.8rem; }
dd { margin: 0; font-size: 1.1rem; font-weight: 600; font-variant-numeric: tabular-nums; }

.totals :global(:is(td, th)) { height: auto; padding: 0.3rem 0.4rem; font-size: 0.8rem; }

.stale dd, .stale :global(td) { opacity: 0.5; }
