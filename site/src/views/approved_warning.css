.approved-warning {
  display: flex;
  flex-wrap: wrap;
  align-items: center;
  gap: 0.5rem 1rem;
  padding: 0.5rem 1rem;
  border-bottom: 1px solid var(--border);
  background: var(--flag);
}

.approved-warning > div { flex: 1 1 20rem; min-width: 0; }
.approved-warning :is(h2, p) { margin: 0; font-size: 0.85rem; overflow-wrap: anywhere; }
