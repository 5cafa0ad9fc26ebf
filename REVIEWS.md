# Reviews

Nothing below is still open. The bug in Undo is fixed, and the owner's rules for `#`, settings that are given twice and hidden characters are in README.md. The owner has settled that the rest stay as they are.

## 8 January 2027, of 36d0625

**No bug was found.** All of this was tried on the release build, in Chromium.

- **Layout.** 146 random templates, on 36 samples each, were read back from the page. Every row printed once, no page overflowed, no heading was stranded, and every balance, subtotal and page's total added up. Half of the templates wrapped. The other half matched a new model of the breaks, keeps and optional notices.
- **Counts.** For one draft with keeps and optional notices, adding up all 3,620 samples on show gave the page's own sheets, cost, envelopes, notices and awkward cases.
- **Saved work.** Five minutes of random edits, mistakes, approvals, discards and reloads in two tabs always settled on the right count. Also tried: undo, Start over, full storage, which warns, and a counting script that can't be fetched.
- **Input.** Files with a BOM, CRLF, UTF-16 or Latin-1, and ones that were empty, cut short or doubled. Odd numbers in Settings, emoji, Japanese, Arabic, Hebrew and an input method. Clicking bands and awkward cases.
- **Size.** Mailings of 1 and of 10,000,000, and 48 KB of notices. Statements of up to 999 pages counted in 11 seconds, and one of 1,000 was refused.

### For the owner to decide

Each was seen, and could be what you want. The first, fifth and sixth are gaps that README.md names.

1. **Should `{page_total}` keep room for sums that no page can have?** It's measured on runs of rows that are too long for a page, and that can cost a lot of sheets. In the first visit's draft, set `lines = 20`, and replace the page footer's wording with `Harrow & Finch Limited. The rows on this page add up to {page_total}`. No page's total is over 8 characters, so the line would always fit. But it wraps, even for £73.45, and the draft takes 1,327,586 sheets. With `-£999.99` typed in the field's place it takes 1,228,238, which is 99,348 fewer and £4,144.72 less. On such pages, a cell of 8 is refused too.
2. **Should `#` need a space after it to start a comment?** The Guide shows `# words`, and `*`, `!` and `^` all need the space. Change the draft's extra line to `#1 for freshness in Kent`. It isn't printed, there's no mistake, and the page says "No extra sheets", where a printed line costs 3,087.
3. **Should a setting that's given twice be a mistake,** as a second `[header]` is? Add `sides = 1` above the example's `sides = 2`. The last one wins without a word, and the draft still takes 367,355 sheets.
4. **Should "Heading moved to join its row" count a heading that another keep moved?** With `keep footer = 9`, sample 9 of 56 rows has that flag on page 3. Page 2 has 20 lines spare, so the heading and its row would both have fitted there.
5. **Should saved work outlast a crash?** Five lines were typed five seconds apart, and the browser was then killed. Only the first came back.
6. **Should a long word be split only between whole letters?** In the Ref column, `ab🇬🇧🇬🇧🇬🇧` is split inside its second flag, and `abcdeकिकिकि` leaves its last vowel sign alone on a line.
7. **Should a price take fractions of a penny?** Settings refuses 0.035 for a sheet, and says why. Rounding that to 0.04 adds £1,837 to the example's cost.

## 8 January 2027, of 32ef266

**One small bug was found.** This review looked where the one above didn't, on the release build, in Chromium 156.

### The bug

**After the draft is replaced, Undo can add text from the old draft to the new one.**

- **Input.** On a first visit, delete the editor's last line (Ctrl+End, Shift+Up, Backspace). Choose **Review the change** and **Discard the draft**, so that the page says "No changes yet". Press Ctrl+Z.
- **Right answer.** Either nothing changes, or the discarded draft comes back. Undo should never make a text that nobody wrote.
- **What it did.** It added the deleted line to the end of the approved text, which already had it. Every page then prints `Harrow & Finch Ltd … Page 1 of 3` twice, and the page says "+6,877 sheets" and £1,761.45 more. There's no mistake, the text is saved, and it can be approved.
- **Also.** The same happens after **Open** and **Start over**. If the earlier edit was to select all and paste another template, Ctrl+Z after Discard adds the whole of the first draft under the approved text, which makes 10 mistakes. Edits in the middle of the text didn't bring it on.

### What else was tried

- **The price of a line** matched really typing one, for all 26 bands of two templates that had keeps, optional notices and stand-in bands.
- **Awkward cases.** Some 2,500 jumps, in 189 random templates with bands missing and odd Unicode beside their fields. Each landed on its case, the list agreed with the flags on the pages, and every page's lines added up. Four of the cases were also worked out again from the pages.
- **The editor.** The caret among tabs, long lines and wide letters, and in 2,169 lines. Finding bands in both versions of a 600-line template, and scrolling its review. Pasting 50 KB, and downloading and reopening a draft. Random undo and redo were exact, except for edits at the very end of the text, where a bare Chromium text field slips too.
- **The browser.** The shortcuts, a phone's screen, windows up to 2,560 pixels wide, clicking the chart, and Settings in German, French and Arabic. Blocked storage, which warns. A frozen tab, going Back during a count, Settings open in two tabs, Wasm that can't be fetched, and going offline. Memory stayed under 350 MB over 300 edits, made too fast for their counts to finish.

### For the owner to decide

Each was seen, and could be what you want.

1. **Should the page warn that a price for `[overdue notice]` is rough?** README.md says that a figure can be a third out, but only one sample in ten is overdue, so these can be far worse. Set `lines = 52`, approve it, and add a line to that notice. The page says "No extra sheets" and "Counted on all 3,620 samples", though a line in `[notice]` costs 1,893 there, and a tenth of that would be about 190. With `lines` from 48 to 68, the price ran from 0 to 675 sheets, and was 0 four times.
2. **Should "Discard the draft" ask first, or be undoable?** Open and Start over both ask. One click on Discard loses the draft, and Ctrl+Z doesn't bring back what was typed.
3. **Should hidden characters in pasted wording cost sheets?** A line under the notice that holds only a no-break space looks like the gap between two bands, but prints as a blank line and adds 2,883 sheets. A soft hyphen isn't drawn, but takes a place. So `We thank all our customers for their continued custom this year.` fits on one line, but wraps with five soft hyphens in it, at the same cost.
