.pairs { display: grid; grid-template-columns: 1fr 1fr; align-items: end; gap: 0.75rem 1rem; }
.pairs p { margin: 0 0 0.4rem; }
