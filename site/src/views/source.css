.editor:not([hidden]) { display: contents; }

.read-only { flex: 1; overflow: auto; background: var(--muted); }
.read-only :global(.code-lines) { font-size: 12px; }
