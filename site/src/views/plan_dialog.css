.pairs { display: grid; grid-template-columns: 1fr 1fr; align-items: start; gap: 0.75rem 1rem; }
.pairs p { align-self: center; margin: 0; }
.setting { display: grid; gap: 0.25rem; }

/* Labels that wrapped would put a pair's fields out of line. */
@media (width < 420px) { .pairs { grid-template-columns: 1fr; } }
