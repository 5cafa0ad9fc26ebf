# Reviews

## 8 January 2027, of 36d0625

**No bug was found.** All of this was tried on the release build, in Chromium.

- **Layout.** 146 random templates, on 36 samples each, were read back from the page. Every row printed once, no page overflowed, no heading was stranded, and every balance, subtotal and page's total added up. Half of the templates wrapped. The other half matched a new model of the breaks, keeps and optional notices.
- **Counts.** For one draft with keeps and optional notices, adding up all 3,620 samples on show gave the page's own sheets, cost, envelopes, notices and awkward cases.
- **Saved work.** Five minutes of random edits, mistakes, approvals, discards and reloads in two tabs always settled on the right count. Also tried: undo, Start over, full storage, which warns, and a counting script that can't be fetched.
- **Input.** Files with a BOM, CRLF, UTF-16 or Latin-1, and ones that were empty, cut short or doubled. Odd numbers in Settings, emoji, Japanese, Arabic, Hebrew and an input method. Clicking bands and awkward cases.
- **Size.** Mailings of 1 and of 10,000,000, and 48 KB of notices. Statements of up to 999 pages counted in 11 seconds, and one of 1,000 was refused.

### For the owner to decide

Each was seen, and could be what you want. The first, fifth and sixth are gaps that README.md names.

1. **Should `{page_total}` keep room for sums that no page can have?** It's measured on runs of rows that are too long for a page, and that can cost a lot of sheets. In the first visit's draft, set `lines = 20`, and replace the page footer's wording with `Harrow & Finch Limited. The rows on this page add up to {page_total}`. No page's total is over 8 characters, so the line would always fit. But it wraps, even for £73.45, and the draft takes 1,327,586 sheets. With `-£999.99` typed in the field's place it takes 1,228,238, which is 99,348 fewer and £4,144.72 less. On such pages, a cell of 8 is refused too.
2. **Should `#` need a space after it to start a comment?** The Guide shows `# words`, and `*`, `!` and `^` all need the space. Change the draft's extra line to `#1 for freshness in Kent`. It isn't printed, there's no mistake, and the page says "No extra sheets", where a printed line costs 3,087.
3. **Should a setting that's given twice be a mistake,** as a second `[header]` is? Add `sides = 1` above the example's `sides = 2`. The last one wins without a word, and the draft still takes 367,355 sheets.
4. **Should "Heading moved to join its row" count a heading that another keep moved?** With `keep footer = 9`, sample 9 of 56 rows has that flag on page 3. Page 2 has 20 lines spare, so the heading and its row would both have fitted there.
5. **Should saved work outlast a crash?** Five lines were typed five seconds apart, and the browser was then killed. Only the first came back.
6. **Should a long word be split only between whole letters?** In the Ref column, `ab🇬🇧🇬🇧🇬🇧` is split inside its second flag, and `abcdeकिकिकि` leaves its last vowel sign alone on a line.
7. **Should a price take fractions of a penny?** Settings refuses 0.035 for a sheet, and says why. Rounding that to 0.04 adds £1,837 to the example's cost.
