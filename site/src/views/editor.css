/* This box scrolls in place of the field's own, so that the stripes over the field move with it. */
.source { --row: 20px; --inset: 8px; flex: 1; min-height: 0; overflow: auto; background: var(--card); }
.layers { position: relative; display: grid; width: max-content; min-width: 100%; min-height: 100%; }
.layers :global(.viewer-frame) { display: grid; border: 0; border-radius: 0; outline: 0; overflow: visible; }
.layers :global(.code-lines) { overflow: visible; font-size: 12px; line-height: var(--row); }
.layers :global(.code-line) { min-height: var(--row); height: var(--row); }

.stripe {
  --tone: var(--selection);
  position: absolute;
  inset-inline: 0;
  top: calc(var(--inset) + (var(--first) - 1) * var(--row));
  z-index: 2;
  height: calc((var(--last) - var(--first) + 1) * var(--row));
  background: color-mix(in oklab, var(--tone) 12%, transparent);
  pointer-events: none;
}

.edge { width: 3px; height: 100%; background: var(--tone); scroll-margin-block: 4rem; }
.wrong { --tone: var(--destructive); }

.problems {
  max-height: 30%;
  padding: 0.5rem 1rem;
  overflow: auto;
  border-top: 2px solid var(--destructive);
  background: color-mix(in oklab, var(--destructive) 8%, var(--background));
  font-size: 0.85rem;
}

.problems ul { margin: 0 0 0.25rem; padding: 0; list-style: none; }
