.chart { padding: 0.625rem 1.25rem 0.375rem; }

header { display: flex; flex-wrap: wrap; justify-content: space-between; gap: 0 1rem; }
h2 { margin: 0; font-size: 0.8rem; }

ul { display: flex; gap: 0.75rem; margin: 0; padding: 0; font-size: 0.75rem; }
li { display: flex; align-items: center; gap: 0.25rem; margin: 0; }
li::before { content: ""; width: 0.65rem; height: 0.65rem; border-radius: 2px; background: var(--tone); }

.in-dl { --tone: light-dark(#b3d8d1, #2b5550); }
.in-c5 { --tone: light-dark(#5aa79c, #4a968b); }
.in-c4 { --tone: light-dark(#17605a, #a5dcd2); }
.gains { --tone: var(--worse); }
.loses { --tone: var(--better); }

.plot { position: relative; height: 4.5rem; margin-top: 0.5rem; }
svg { display: block; width: 100%; height: 100%; shape-rendering: crispEdges; }
rect { fill: var(--tone); }
.glow { opacity: 0.16; }
.stale svg { opacity: 0.5; }
.corner { position: absolute; top: 0; right: 0; }

/* The slider lies unseen over the bars. Its thumb is as wide as one of them, so they line up. */
input { position: absolute; inset: 0; width: 100%; height: calc(100% + 1.25rem); margin: 0; padding: 0; appearance: none; opacity: 0; cursor: ew-resize; }
input::-webkit-slider-thumb { appearance: none; width: 3px; border: 0; }
input::-moz-range-thumb { width: 3px; border: 0; }

.pin, .axis span { position: absolute; left: calc((var(--at) + 0.5) / var(--bars) * 100%); translate: -50%; }

.pin { top: 0; z-index: 1; height: calc(100% + 0.125rem); border-left: 1px solid var(--foreground); pointer-events: none; }

.pin b {
  position: absolute;
  top: 100%;
  translate: -50%;
  padding: 0 0.45rem;
  border-radius: 1rem;
  background: var(--foreground);
  box-shadow: 0 0 0 2px var(--background);
  color: var(--background);
  font-size: 0.7rem;
  white-space: nowrap;
}

input:focus-visible + .pin b { outline: 2px solid var(--selection); outline-offset: 1px; }

.axis { position: relative; height: 1.125rem; margin-top: 0.125rem; color: var(--muted-foreground); font-size: 0.7rem; white-space: nowrap; pointer-events: none; }
