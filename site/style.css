@import "stet/look";

@palette { color: #17605a; gray: warm }

:root {
  --radius: 6px;
  --font-print: ui-monospace, "SF Mono", Menlo, "DejaVu Sans Mono", "Liberation Mono", monospace;
  --ink: #17605a;
  --selection: #3573e0;
  --worse: light-dark(#b93d0c, #ff9a68);
  --better: light-dark(#2b59c3, #8fb3ff);
  --flag: light-dark(#fdeab4, #574413);
  --desk: light-dark(#e7e3d9, #24221f);
}

.app { display: flex; flex-direction: column; height: 100dvh; }
.app > main { flex: 1; min-height: 0; }

.work-area { display: flex; flex-direction: column; height: 100%; min-width: 0; }
.area-tabs { flex: none; padding-inline: 1rem; }
.area-panel { flex: 1; display: flex; flex-direction: column; gap: 0; min-height: 0; margin: 0; padding: 0; }

.findings { display: grid; align-content: start; gap: 1.25rem; padding: 0.625rem 1rem 1rem; }
.findings h2 { margin: 0; font-size: 0.95rem; }

.top-bar {
  display: flex;
  align-items: center;
  gap: 0.25rem;
  padding: 0.5rem 1rem;
  border-bottom: 1px solid var(--border);
}

.top-bar h1 {
  flex: 1;
  display: flex;
  align-items: center;
  gap: 0.5rem;
  margin: 0;
  color: var(--primary-text);
  font: 700 1.25rem Georgia, "Liberation Serif", serif;
  white-space: nowrap;
}

.top-bar p { flex: 100; margin: 0 0.75rem; color: var(--muted-foreground); }

/* A narrow window has the panes one above another, with the draft's cost first. */
@media (width < 1000px) {
  .app { height: auto; }
  .top-bar p { display: none; }
  .top-bar button { padding-inline: 0.45rem; }

  .app .panes { display: grid; grid-template-columns: minmax(0, 1fr); height: auto; }
  .app .pane, .findings { display: contents; }
  .app .panes-divider { display: none; }

  .work-area { height: auto; }
  .area-panel { flex: none; height: 45dvh; }
  .findings > section { margin: 0.75rem 1rem; }
  .findings > :first-child { order: -1; }
}
