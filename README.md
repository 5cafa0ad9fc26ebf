# Carried Forward

An editor for statement templates. It lays made-up statements onto pages, and shows what a change of wording does to the sheets, the envelopes and the cost of a whole mailing. It runs in the browser with no server, and keeps your work there.

It's written in Stet, whose pages are experimental, and has only been tried in Chromium.

    stet run --watch    # serves the page, and prints its address
    stet test           # runs the tests, which need Node 22.15 or later, and Chromium
    stet prove          # proves the claims
    stet release        # writes the site to site/dist

## Using it

It opens on a draft that has one more line than the approved template, and on a statement which that line spills onto a second sheet.

- **Type bands on the left,** such as `[header]`, `[row]`, `[subtotal]`, `[notice]` and `[footer]`. **Guide** lists them all, with their fields and the keyboard's shortcuts.
- **Undo and Redo** only ever give a text that the draft had. A run of typing is one step, and the last thousand steps are kept. They start afresh when the draft is replaced, by Discard, Open, Start over, Mend it as the draft or another tab, so none of those can be undone. They do nothing on the Approved tab, or in a dialog.
- **Click a band on the paper** to find its definition. The bar under the editor says what one more line in it would cost.
- **Drag across the chart** to see statements of 0 to 180 rows. Each bar is coloured in proportion to its customers: orange for those who gain sheets, blue for those who lose them, and the rest by envelope.
- **Step through a length's twenty samples** with the up and down arrows over the paper. Picking another length shows its number 1.
- **Click an awkward case,** such as a last page with only a footer, to jump to each sample that has it, in order of length and then of number.
- **Cure an awkward case** with a keep under `[page]`, or make a notice an `[optional notice]`, which is only printed where it's free. Both are explained below.
- **Review the change** to approve or discard the draft. **Settings** has the size of the mailing, its envelopes and its prices, and each field says what it accepts.

## Reading a template

Every line of wording and every setting is either used or reported as a mistake. Only comments are skipped.

- A line is a comment only if it's `#` alone, or starts with `#` and then a space or a tab. Any other, such as `#1 for freshness`, is read and tinted like one that starts with a letter.
- Giving a setting again is a mistake, even with the same value or under a second `[page]`. It's listed on each later line, whatever its value there, and names the setting and its first line.
- No-break spaces (U+00A0) at the end of a line are ignored, as ordinary spaces are there, so a line of nothing else is empty. Elsewhere they stay as they are.
- A soft hyphen (U+00AD) is read as if it weren't there, even in a name or a setting. Neither it nor a no-break space is taken out of the text in the editor.

## Counting

- There are twenty samples of each length, and sample k is the one that `make_samples(k)` makes. Sheets, envelopes, costs, the price of a line, awkward cases, the customers who get an optional notice, and mistakes all go by every sample, even one that stands for nobody.
- For each length, the number of customers who have that many rows or fewer is rounded to the nearest whole number, with halves going up.
- A length's customers are shared equally among its twenty, and any left over go one each to the lowest numbers. So every customer is counted exactly once, on a sample that can be looked at.
- The statement on show follows the typing, and the counts follow later. Counting never holds up typing.
- A count is marked as out of date unless it belongs to the text and the settings on screen. A draft can't be approved until every sample has passed.
- A new setting takes effect at once. A mistake in reading the text is listed at the next pause in the typing, and one in laying it out is listed when the count ends. The pages then go back to the last template that worked.
- If the script that counts can't be fetched, the page says so and keeps trying.

## Keeps

Three settings under `[page]` each hold some bands together on one page. Any other value is a mistake that gives the range.

| Setting | Range | Default | What it holds |
|-|-|-|-|
| `keep heading = N` | 1 to 9 | 1 | A group's heading and its first N rows. It doesn't apply to a repeated heading. |
| `keep subtotal = N` | 0 to 9 | 0 | A subtotal and its group's last N rows |
| `keep footer = N` | 0 to 9 | 0 | The footer, the statement's last N rows, and everything between |

- With fewer rows, a keep holds them all. It does nothing if there are no rows, or its band is missing or empty.
- A heading's hold on its first row is never waived or parted. So a keep that holds a group's first row holds its heading too.
- A keep is waived wherever what it holds wouldn't fit by itself on a later page. That page has its header, its brought total, its page footer and any repeated heading, and a carried total unless nothing more is printed. Keeps that overlap are judged one by one.
- Each page ends at the last place that fits, leaves the page not empty, and parts no keep that isn't waived. If there's no such place, it ends where it would without keeps.
- "A keep is parted" points to the page before each break that parts a keep, waived or not.

## Optional notices

There can be several `[optional notice]` bands. They print among the other notices, in the template's order, whole or not at all, and never add a sheet to anyone's statement.

- A statement is laid out with none of them. Then each is tried in the template's order, along with those already taken. It's taken if the statement still lays out without a mistake, on no more sheets, and with no more breaks that part a keep, waived or not. So one may use a blank back, and a short one may get in where an earlier one didn't.
- "No more" compares it with the statement as it stood just before, with the notices already taken.
- One that's too tall is just left out. Its figures are judged on every sample, even where it's left out.
- Each is listed under the mailing by its first words, which are up to six from its first line of wording, with the number of customers who get it. Clicking it finds its definition, and the bar under the editor then says how many fewer would get it with one more line. Everyone gets one that has no lines.
- "An optional notice is left out" points to the statement's last page.

## A page's total

`{page_total}` is the sum of the amounts of all the rows on the page where it's printed, so a bookkeeper can check a long statement one page at a time. On every page, the total brought forward plus the page's total is the total carried forward. The first page starts from the opening balance, and the last ends at the closing balance.

- Any band may use it, and more than once. It has the same value everywhere on a page, whether it stands above the rows, among them or below them.
- Only rows count. The opening balance, the total brought forward and the subtotals don't. A return counts with its minus sign, so a page's total can be negative. A page with no rows has £0.00.
- It goes by the pages as they're finally printed, with their keeps and optional notices.
- It's a figure. In every band it's measured and judged as the widest sum of any run of the statement's neighbouring rows, even a run that's too long for one page. So a page break can't change a band's height, or whether the figure fits. With the example's samples it needs 9 characters, as the Amount column has.
- It doesn't stand in for the `{balance}` that `[carried forward]` and `[brought forward]` have to print, or for a row's `{amount}`.
- A template that doesn't use it keeps no room for it.

## The rules

These are proved for every statement, and every template that's accepted. Three gaps are shared by many of them:

- **What a field prints is only tested.** The proofs follow each sum and page number as far as the band that's given it. They don't cover choosing a field's value, writing a sum as pounds, or drawing the page.
- **Heights are measured before the breaks are known,** with room kept for page numbers, carried totals and the page's total. The proofs go by those heights. That the room is enough, so that the real values and a repeated heading take the same lines, is only tested.
- **No code is proved never to panic, or always to end.** An index or a sum that isn't proved safe is checked as it runs.

| Proved | Where | Only tested |
|-|-|-|
| **The settings** | | |
| No setting is ignored without a word. Each either has a mistake on its line, or is the one that the paper has. | `parse_paper` | Finding the settings in the text, and reading the widths in `columns`. That a good setting is accepted, that one given again with the same value is a mistake, and that it's the later line that's blamed. |
| **The layout** | | |
| Every row, heading, subtotal and notice is placed exactly once and in order, with the footer last. Only an optional notice is ever left out. An overdue notice goes to all who are overdue, and to nobody else. | `lay_out` | That the headings, subtotals, notices and footer are then printed as they were placed. |
| The running total starts at the opening balance, grows by each page's rows, crosses each break unchanged, and ends at the opening balance plus all the rows. A group's total is the sum of all its rows. | `lay_out`, `group_total` | That `{closing}`, the sum to pay, is that last total, and that `{subtotal}` is its own group's. |
| No page overflows, whatever is kept or left out. Breaking a statement into pages only fails if something fits on no later page, or the first has no room to carry a total. | `paginate`, `lay_out` | That a statement is refused for nothing else but too many pages or a figure that's too wide. |
| No statement has over 999 pages, or a page number with more digits than were measured. Every layout is checked for both as it's made. | `lay_out` | That no more digits are measured than are needed. |
| Each page ends where "Keeps" above says. So it only parts a keep if that keep is waived, or the page has nowhere else to end. A keep is waived just when it wouldn't fit by itself on a later page. | `lay_out`, `paginate` | Flagging a parted keep. |
| Each heading, subtotal and footer that prints holds the rows that its setting asks for, or all if there are fewer. Nothing else has a keep. | `keeps_in`, `lay_out` | |
| A statement never takes more sheets, or has more breaks that part a keep, than with all its optional notices left out. Trying one never gets a statement refused, though a figure in one that's too wide is a mistake even where it's left out. | `lay_out`, `lay_out_plain` | That a notice is taken whenever it's free, and that deleting the notices gives as many sheets as leaving them out. Counting the breaks that part a keep, and judging those figures. |
| **The printed pages** | | |
| The row band prints exactly once for every row, in order. Every band is given its own page's number, and the number of pages. | `print_pages` | |
| Each break has one carried band before it and one brought band after it, and both are given the running total there. Both have `{balance}`, and a row has `{amount}`. | `print_pages`, `parse` | Looking for a field in a band, and which balance any other band is given. |
| Every band on a page is given the same page's total, which is the sum of the rows printed there. The total brought forward plus that is the total carried, from the opening balance on the first page to the closing balance on the last. | `print_pages`, `lay_out` | That a template without `{page_total}` is unaffected by it. |
| Wherever the pages break, a page's total is between the lowest and the highest sums that its room is worked out from. | `page_total_range`, `print_pages` | Working out the room from those sums, keeping it in the band, and that it's no more than "A page's total" above says. |
| Every heading that's printed, even a repeated one, has its row straight under it on the same page. | `print_pages` | That a group which runs on gets its heading again. |
| A page's bands and its spare lines add up to the paper's lines. Measuring a band and printing it agree on its height. | `typeset`, `height_of`, `print_pages` | |
| **Wrapping** | | |
| Wrapping loses nothing but spaces, and adds or moves nothing. | `wrap` | Which spaces are kept, filling each line as far as it goes, and joining cells into printed lines. |
| A line is within its width, unless it's just one letter or one figure. | `wrap`, `line_spans` | Where a letter starts, and that no text is wider than it has bytes. |
| Wrapping never breaks a figure that it's told of. Measuring a band reports a figure just when it's wider than its cell, or its side of a `>>`. Each line's widest is listed, once. | `fill`, `line_spans`, `height_of`, `worst_on_each_line` | Telling the wrapping where each figure is and how wide, sharing a `>>` line between its sides, and refusing the template for a figure that's reported. |
| **The mailing** | | |
| Each sample gets its own pages and sheets. A template is counted just when all 3,620 samples can be laid out, and the count has each one's own sheets and optional notices. Otherwise there's a mistake to show. | `run_samples`, `try_draw`, `conclude`, `Refusal.problems` | Gathering the workers' answers for the right template. Which mistakes are listed, with their lines and wording. Adding up the customers who get a notice. |
| Two customers never share the sides of one sheet. Each gets all their own pages, in order, on no more sheets than those need. | `print_run`, `sheets_for`, `onto_sheets` | |
| Every customer is counted exactly once, with the sheets of the sample that stands for them. They're rounded and shared as "Counting" above says. | `customers_by_sample`, `share_out`, `share_equally`, `batches_of` | How common each length is, and that a length's customers go to its own samples. |
| Each statement and its sheets are counted once, under the smallest envelope that holds them. Each size costs its own postage for every statement, plus every sheet's price, and the grand totals are the sums of the three. | `tally`, `Tally.overall` | The difference between the draft and the approved template, and the price of one more line. |

The rest is only tested too: reading a template's bands and comments, making the samples, finding awkward cases, saving and approving, Undo and Redo, marking a count as out of date, finding a band's definition, printing the sample on show with its own layout, and all that the page draws.

These tests cover the places where the proofs stop:

- rules/printing.tests prints generated statements with generated templates, which have any of the bands, with columns, `>>` and titles. It reads every band and field back against a plain model, and checks each page's height and each line's width.
- mailing/trial.tests works out the room for a generated line's figures. It expects them to print whole if they have it, and that very mistake if they don't. It also expects `{balance}` to be just like `{opening}` anywhere in `[first header]`.
- rules/layout.tests puts page numbers in any band and place, and expects the layout that typed digits would give, on either side of 9 pages and of 99.
- rules/layout_model.tests compares the page breaks, the parted keeps and the optional notices of generated templates with a slow model of the rules above.
- template/parse.tests starts a line with every pair of marks, and expects it to be used or be a mistake unless it's a comment. It also gives settings again, and puts soft hyphens and trailing no-break spaces in every sort of line.
- template/wrap.tests compares wrapping with a plain model, and template/typeset.tests tries the narrowest and widest page numbers and totals at each place on a line, and beside every character.
- template/typeset.tests also sets each other field with and without a page's total, and expects the same lines and mistakes. rules/statement.tests compares the range of a page's total with the sum of every run of rows.
- Page tests compare the counts with a mailing that was worked out by hand, and with the owner's figures for the example. page_total.tests reads back the owner's figures for each page's total, and as_written.tests those for comments, settings, pasted wording and the first header.
- views/undo.tests presses Undo and Redo after each kind of edit and each way of replacing the draft, and after random ones. It expects only texts that the draft had.
- counter.tests types, deletes, changes the settings and uses a second tab during a count, and reads back the marks and the Approve button.

A test's workers take no real time from the page, so the speed of typing was only measured by hand. So were a count whose script can't be fetched, and Undo from the browser's menus or after an input method. A test reads where the words on a `!` bar stand, but their pixels were only checked by hand.

## Sums of money

A figure is the value of `{amount}`, `{balance}`, `{subtotal}`, `{page_total}`, `{opening}` or `{closing}`, with its sign and its £.

- A figure prints whole on one line, wherever it stands, and may move whole to the next. A word that's too long for a line is split around the figures in it. A sum that's typed into the wording is an ordinary word.
- A template that leaves a figure too little room on any sample has a mistake, so it can't be counted or approved. Each such line is listed once, with its widest figure's field, the characters that it needs, and those that it has.
- In `[first header]`, `{balance}` is always the opening balance, and gives just the pages and mistakes that `{opening}` gives. A mistake names the field as it's written. A `[header]` keeps room for the widest balance, even where it stands in on the first page.
- The bands at a page break are judged on every sample, wherever its breaks fall, and their `{balance}` at the statement's widest. A figure beside a page number is judged at the width that the number ends up with. So adding a line elsewhere only brings on this mistake if it gives the page numbers another digit. An optional notice that would do that is left out.

## What it assumes

- The counts are estimates, since made-up samples stand for all the customers, and they still move with the draw. The example's extra line costs 3,087 sheets. With forty other sets of twenty samples (numbers 21 to 820), it cost from 1,688 to 3,319, with a mean of 2,514 and a standard deviation of 411. So one set's figure can be a third above or below the mean, and the example's is nearly a quarter above it.
- The statements, the prices and the envelopes' capacities are made up. Money is in pounds.
- Type is monospaced, as on a line printer, and a page is a number of lines. Text wraps and is never cut off.
- Columns and the sides of a `>>` always run from left to right. Right-to-left wording is turned around only within its own cell or side.
- A statement's page numbers are measured as one digit wide. If it then has over 9 pages they're measured as two, and if it then has over 99, as three. It's a mistake to take a statement past 999 pages.
- A carried total is measured as the statement's widest balance, so that a page break can't change the height of a band.
- If the two sides of a `>>` don't fit together, each gets half of the line, and one that needs less leaves the rest to the other.
- Some hidden characters are mistakes: controls other than a tab, line separators, changes of direction other than a left-to-right mark, U+E000, which fields are padded with, and U+FE0F or a skin tone straight after a field, which would make an emoji of its last digit.
- A band is never split between pages. Unless it's an optional notice, one that fits on no page is reported as a mistake, before any figure is. The mistake points to the tallest band on the page that's too full.
- A band's name that's indented, has lost a bracket or has more after it is a mistake, and isn't printed as wording.
- While the `columns` setting has a mistake, even in the spelling of its name, no other line is blamed for its number of cells. Its other mistakes are still listed.
- A template has to print `{amount}` in `[row]`, and `{balance}` in `[carried forward]` and `[brought forward]`.
- While a draft has mistakes, the pages and the counts are those of the last template that worked, and are marked as out of date. After a reload they're the approved template's. A notice on those pages is found in the draft by its wording, and failing that by its place.
- Saved text that has been damaged is shown as it stands, with its mistakes.
- If the saved approved template has a mistake, a warning says so until another is approved. Its text is kept: the **Approved** tab shows it, and **Mend it as the draft** copies it to the editor. Meanwhile the example's pages and counts stand in for its own, marked as out of date, and the draft is counted against those.

## Limits

- The price of a line in `[overdue notice]` rests on a tenth of the samples, since only those are overdue. So it's much rougher than the other prices, and can show as nothing.
- "Heading moved to join its row" also counts a heading that another keep moved.
- A word that's too long for a line can be split inside a flag, or before a Hindi or Thai vowel sign.
- Work is kept in local storage, where a browser that's killed can lose the last minute.
- Open takes a file of up to 50 KB. A longer draft can be downloaded, but only brought back by pasting it.
- In a 50 KB draft of 2,700 lines, each Undo takes a quarter of a second.
- On four cores, the example's counts come about a second after the last key, and those of a 14 KB `[row]` after about 15. Drawing such a row's 58 pages takes a fifth of a second at each pause in the typing.
- `{page_total}` in the example's `[row]` or `[page footer]` adds nothing that can be measured to a count. Three hundred of them in `[row]` take 48 seconds to count, where as many of `{balance}` take 25.
- Fifty optional notices add about a fifth of a second to a count. With a thousand, it takes 12 seconds, and typing is held up for half a second at each pause.
- Centring the words on a `!` bar needs a browser that has CSS's `text-box`. In a window 1,000 to 1,100 pixels wide, the example's bars are four pixels tall and their words three, so the words touch one edge until the pages are enlarged.

## The code

In site/src, template/ reads and typesets a template, rules/ lays out pages and sheets, and mailing/ makes the samples and counts them. None of those has vars or views. The state is in versions.stet, estimate.stet and workspace.stet, and views/ draws it. The editor keeps its steps for Undo in history.stet, and never uses the browser's. counter.stet hands each draw to a worker, where mailing/count.stet runs as Wasm.

It uses Stet's look, panes, code_view, diff_view, data_table, undo, uploads, icons, dialog, toasts, tabs, tooltips and shortcuts. It leaves out zoomable, which shows one picture in a frame, since these pages are a scrolling list of bands to click. The awkward cases and the optional notices are lists of buttons, and not tables. It has no menus or combobox, since its few commands fit on buttons and samples are picked from the chart. Stet has no part for charts here, so that is plain SVG.
