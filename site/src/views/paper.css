/* Paper is A4, and stays white in dark mode. Everything on it is sized from its width. */
.paper {
  container-type: inline-size;
  aspect-ratio: 210 / 297;
  display: grid;
  place-items: center;
  background: #fffefb;
  color: #23282b;
  border-radius: 2px;
  box-shadow: 0 1px 2px #0003, 0 6px 18px -6px #0004;
}

.blank {
  background: repeating-linear-gradient(135deg, #fffefb 0 9px, #f5f3ec 9px 10px);
  color: #666b6e;
  font-size: 0.8rem;
  text-align: center;
}

.blank p { max-width: 60cqw; }

/* A monospaced character is 0.6 of the font's size across. */
.print {
  --line: calc(129cqw / var(--lines));
  display: flex;
  flex-direction: column;
  width: calc(var(--width) * 1ch);
  height: 129cqw;
  font-family: var(--font-print);
  font-size: min(88cqw / var(--width) / 0.6, var(--line) * 0.92);
  line-height: var(--line);
  text-rendering: geometricPrecision;
}

.band {
  all: unset;
  flex: none;
  display: block;
  cursor: pointer;
}

.band:is(:hover, :focus-visible) { z-index: 1; outline: 1.5px solid var(--selection); }

.band.selected {
  box-shadow: inset 0 0 0 100cqw color-mix(in oklab, var(--selection) 12%, transparent), -1.2ch 0 #fffefb, -1.8ch 0 var(--selection);
}

.band[data-kind="page_footer"] { margin-top: auto; color: #666b6e; }
.band:is([data-kind="group"], [data-kind="continued"]) { color: var(--ink); }
.band:is([data-kind="carried"], [data-kind="brought"]) { background: #e3f1ee; }

.line { display: block; height: var(--line); white-space: pre; }
.bold-line { font-weight: 700; }
.bar-line { background: var(--ink); color: white; box-shadow: -0.5ch 0 var(--ink), 0.5ch 0 var(--ink); }
.rule-line { background: linear-gradient(#23282b 0 0) center / 100% 1px no-repeat; }
.tear_off-line { background: linear-gradient(90deg, #23282b 55%, #0000 0) center / 1.5ch 1px repeat-x; }

.title-line {
  height: calc(var(--line) * 2);
  color: var(--ink);
  font-size: 2em;
  font-weight: 700;
  line-height: calc(var(--line) * 2);
}
