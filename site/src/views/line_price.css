p {
  position: relative;
  display: flex;
  flex-wrap: wrap;
  justify-content: space-between;
  gap: 0 0.5rem;
  margin: 0;
  padding: 0.5rem 1rem;
  border-top: 1px solid var(--border);
  background: color-mix(in oklab, var(--selection) 10%, var(--background));
  font-size: 0.85rem;
}

code { padding: 0; border: 0; background: none; }
.corner { position: absolute; top: -0.75rem; right: 1rem; z-index: 3; }
