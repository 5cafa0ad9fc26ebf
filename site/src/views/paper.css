/* Paper is A4, and stays white in dark mode. Everything on it is sized from its width. */
.paper {
  container-type: inline-size;
  aspect-ratio: 210 / 297;
  display: grid;
  place-items: center;
  background: #fffefb;
  color: #23282b;
  border-radius: 2px;
  box-shadow: 0 1px 2px #0003, 0 6px 18px -6px #0004;
}

.blank {
  background: repeating-linear-gradient(135deg, #fffefb 0 9px, #f5f3ec 9px 10px);
  color: #666b6e;
  font-size: 0.8rem;
  text-align: center;
}

.blank p { max-width: 60cqw; }

/* A monospaced character is 0.6 of the font's size across. */
.print {
  --line: calc(129cqw / var(--lines));
  display: flex;
  flex-direction: column;
  width: calc(var(--width) * 1ch);
  height: 129cqw;
  font-family: var(--font-print);
  font-size: min(88cqw / var(--width) / 0.6, var(--line) * 0.92);
  line-height: var(--line);
  text-rendering: geometricPrecision;
}

.band {
  all: unset;
  flex: none;
  display: block;
  cursor: pointer;
}

.band:is(:hover, :focus-visible) { z-index: 1; outline: 1.5px solid var(--selection); }

.band.selected {
  box-shadow: inset 0 0 0 100cqw color-mix(in oklab, var(--selection) 12%, transparent), -1.2ch 0 #fffefb, -1.8ch 0 var(--selection);
}

.band[data-kind="page_footer"] { margin-top: auto; color: #666b6e; }
.band:is([data-kind="group"], [data-kind="continued"]) { color: var(--ink); }
.band:is([data-kind="carried"], [data-kind="brought"]) { background: #e3f1ee; }

/* Lines are a few pixels tall, and with line-height alone, rounding lifts the words out of theirs. */
.line { display: block; height: var(--line); white-space: pre; text-box: trim-both cap alphabetic; align-content: center; }
.bold-line { font-weight: 700; }
.rule-line { background: linear-gradient(#23282b 0 0) center / 100% 1px no-repeat; }
.tear_off-line { background: linear-gradient(90deg, #23282b 55%, #0000 0) center / 1.5ch 1px repeat-x; }

/* A bar is whole pixels tall, but takes just its line. The padding is for letters taller than capitals. */
.bar-line {
  --bar: round(up, var(--line), 1px);
  box-sizing: border-box;
  height: var(--bar);
  margin-top: calc(var(--line) - var(--bar));
  padding-top: 0.06em;
  background: var(--ink);
  color: white;
  box-shadow: -0.5ch 0 var(--ink), 0.5ch 0 var(--ink);
}

/* This box is as tall as the capitals, so that a test can see where they stand. */
.on-bar { display: inline-block; text-box: trim-both cap alphabetic; }

.title-line {
  height: calc(var(--line) * 2);
  color: var(--ink);
  font-size: 2em;
  font-weight: 700;
  line-height: calc(var(--line) * 2);
}
