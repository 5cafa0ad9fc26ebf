.sample-bar {
  display: flex;
  flex-wrap: wrap;
  align-items: center;
  gap: 0.375rem;
  padding: 0.5rem 1rem;
  border-block: 1px solid var(--border);
}

hgroup { flex: 1 1 calc(100% - 6rem); min-width: 0; margin-inline-start: 0.375rem; gap: 0; }
h2 { font-size: 0.95rem; }
hgroup p { margin: 0; font-size: 0.8rem; color: var(--muted-foreground); }

/* The words have a fixed width, so that the buttons stay under the pointer. */
.sample-number { flex: 1 1 10rem; min-width: 0; display: flex; align-items: center; gap: 0.375rem; font-size: 0.8rem; }
#sample-number { flex: none; width: 8.5em; text-align: center; white-space: nowrap; }

.desk {
  flex: 1;
  display: grid;
  grid-template-columns: repeat(2, minmax(0, 40rem));
  place-content: start center;
  gap: 1.25rem 0.625rem;
  padding: 0.75rem 1rem 1.5rem;
  overflow: auto;
  background: var(--desk);
}

.enlarged { grid-template-columns: minmax(0, 60rem); }

figure { margin: 0; scroll-margin-block: 0.75rem; }

figcaption {
  display: flex;
  align-items: center;
  gap: 0.5rem;
  height: 1.75rem;
  margin: 0;
  color: var(--foreground);
  font-size: 0.75rem;
  white-space: nowrap;
}

.spare { opacity: 0.8; }

.flag {
  display: inline-block;
  margin: 0.5rem 0.25rem 0 0;
  padding: 0.0625rem 0.5rem;
  border-radius: 1rem;
  background: var(--flag);
  font-size: 0.75rem;
}

@media (width < 600px) {
  .desk { grid-template-columns: minmax(0, 1fr); }
}
