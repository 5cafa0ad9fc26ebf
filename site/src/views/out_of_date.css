/* It comes and goes with the typing, so it mustn't make its line any taller. */
.out-of-date { margin-block: -0.5rem; padding-block: 0; font-size: 0.7rem; line-height: 1.5; white-space: nowrap; }
