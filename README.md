# Carried Forward

An editor for statement templates. It lays made-up statements onto pages, and shows what a change of wording does to the sheets, the envelopes and the cost of a whole mailing. It runs in the browser with no server, and keeps your work there.

It's written in Stet, whose pages are experimental, and has only been tried in Chromium.

    stet run --watch    # serves the page, and prints its address
    stet test           # runs the tests, which need Node 22.15 or later, and Chromium
    stet prove          # proves the claims
    stet release        # writes the site to site/dist

## Using it

It opens on a draft that has one more line than the approved template, and on a statement which that line spills onto a second sheet.

- **Type bands on the left,** such as `[header]`, `[row]`, `[subtotal]`, `[notice]` and `[footer]`. **Guide** lists them all, with their fields and the keyboard's shortcuts.
- **Click a band on the paper** to find its definition. The bar under the editor says what one more line in it would cost.
- **Drag across the chart** to see statements of 0 to 180 rows. An orange bar has gained a sheet, and a blue one has lost one.
- **Click an awkward case,** such as a last page with only a footer, to jump to each sample that has it.
- **Review the change** to approve or discard the draft. **Settings** has the size of the mailing, its envelopes and its prices, and each field says what it accepts.

## The rules

These are proved of the layout, for every statement and every template that it can be laid out with.

| Rule | Where |
|-|-|
| Every row is placed exactly once, and in order. | `lay_out` |
| The total carried forward equals the one brought onto the next page. It starts at the opening balance, grows by each page's own rows, and ends at the opening balance plus all the rows. | `lay_out` |
| Every group has a heading, which has its first row straight after it on the same page. | `lay_out` |
| Two customers never share the sides of one sheet. Each gets all their own pages, in order, on no more sheets than those need. | `print_run`, `sheets_for`, `onto_sheets` |
| Going by the measured heights, no page overflows and none could have held more. Breaking a statement into pages only fails if something fits on no later page, or the first has no room to carry a total. | `paginate` |
| Of the figures that were found too wide, each line's widest is kept, and no line is kept twice. | `worst_on_each_line` |
| The envelope chosen for a number of sheets is the smallest that holds them. | `envelope_for` |
| The samples' shares add up to the number of customers, and the envelopes' counts add up to all the statements and all the sheets. | `customers_by_length`, `tally` |

The rest is only tested: reading a template, wrapping and measuring its text, keeping figures whole and finding those that are too wide, turning a layout into printed lines, repeating headings, the count under each size of envelope, costs, comparing versions, finding awkward cases, and all that the page draws. A test with generated statements reads the first three rules back from the printed text, one with generated templates reads back every figure, and page tests compare the counts with a mailing that was worked out by hand.

## Sums of money

A figure is the value of `{amount}`, `{balance}`, `{subtotal}`, `{opening}` or `{closing}`, with its sign and its £.

- A figure prints whole on one line, wherever it stands, and may move whole to the next. A word that's too long for a line is split around the figures in it. A sum that's typed into the wording is an ordinary word.
- A template that leaves a figure too little room on any sample has a mistake, so it can't be counted or approved. Each such line is listed once, with its widest figure's field, the characters that it needs, and those that it has.
- The bands at a page break are judged on every sample, wherever its breaks fall, and their `{balance}` at the statement's widest. So adding a line elsewhere never brings on this mistake.

## What it assumes

- The counts are estimates. There's one sample of each length, which stands for all the customers who have that many rows. So a line may cost thousands of sheets, and the next one none.
- The statements, the prices and the envelopes' capacities are made up. Money is in pounds.
- Type is monospaced, as on a line printer, and a page is a number of lines. Text wraps and is never cut off.
- Page numbers are measured as three digits wide, and a carried total as the statement's widest balance, so that a page break can't change the height of a band.
- A band is never split between pages. One that fits on no page is reported as a mistake, before any figure is.
- A template has to print `{amount}` in `[row]`, and `{balance}` in `[carried forward]` and `[brought forward]`.
- While a draft has mistakes, the pages and the counts stay as they last were. After a reload they're the approved template's.
- If the saved approved template has a mistake, a warning says so until another is approved. Its text is kept: the **Approved** tab shows it, and **Mend it as the draft** copies it to the editor. Meanwhile the example's pages and counts stand in for its own, and the draft is counted against those.

## The code

In site/src, template/ reads and typesets a template, rules/ lays out pages and sheets, and mailing/ makes the samples and counts them. None of those has vars or views. The state is in versions.stet, estimate.stet and workspace.stet, and views/ draws it.

It uses Stet's look, panes, code_view, diff_view, data_table, uploads, icons, dialog, toasts, tabs, tooltips and shortcuts. It leaves out zoomable, which shows one picture in a frame, since these pages are a scrolling list of bands to click. It has no menus or combobox, since its few commands fit on buttons and samples are picked from the chart. Stet has no part for charts here, so that is plain SVG.
