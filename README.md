# Carried Forward

This page is for a print designer who looks after the statements that a business mails to its customers. One more line in a notice can add a sheet to thousands of them. You edit the template, see it on made-up statements, and read what the change does to the sheets, envelopes and cost of the whole mailing.

It runs in the browser with no server, and keeps your work there. It's written in Stet, whose pages are experimental, and has only been tried in Chromium.

## Words used here

- A **template** is the text that says how statements print. You edit the **draft**, and it's compared with the **approved** template.
- A **band** is one part of a template: a name in brackets, such as `[row]` or `[notice]`, and the lines under it.
- A **field**, such as `{customer}`, is filled in for each statement. A **figure** is a field that prints a sum of money.
- A **sample** is a made-up statement. There are twenty of each length from 0 to 180 rows, or 3,620 in all.
- A **count** lays out every sample, and adds up the mailing from them.

## Try it

Run `stet run --watch` in this folder, and open the address that it prints. The template is on the left, a sample is in the middle, and the mailing is on the right.

These steps start from a first visit. The draft then has one more line than the approved template, and the page says "+3,087 sheets".

1. **Change a notice.** On page 2 of the sample, click "Changes to our deliveries". The caret goes to the end of that band in the template. Press Enter, and type `We are closed on 3 May.`
2. **Read the cost.** After about a second, the page says "+5,970 sheets", and "+£1,213.65" for paper and postage. The whole mailing now takes 370,238 sheets and costs £203,777.70. The bar under the editor says that yet another line would cost "+2,608 sheets, +£616.20".
3. **Look at an awkward page.** Under "Awkward cases", 27,305 customers have "Only a footer on the last page". Click that to see Old Mill Bistro's statement, whose third page has just the slip to pay.
4. **Approve or discard.** Choose **Review the change**. **Approve** makes the draft the template that later ones are compared with, and **Discard the draft** goes back to the approved text. Either way, the page then says "No changes yet".

To start a template of your own, paste this over the draft. It takes 377,396 sheets and costs £208,495.77.

```
[page]
lines = 40
width = 48
columns = 6 * >10

[header]
* {customer} >> Page {page} of {pages}
---

[brought forward]
* | | Brought forward | {balance}

[group]
* {group}

[row]
| {date} | {description} | {amount}

[subtotal]
* | | {group} total | {subtotal}

[carried forward]
* | | Carried forward | {balance}

[notice]
Thank you for your order.

[footer]
---
Owed from last month >> {opening}
* To pay >> {closing}
```

Here `*` makes a line bold, `|` starts a cell in the page's columns, `>>` sets what follows to the right, and `---` is a rule. **Guide** lists every band, field, setting and shortcut. **Settings** has the size of the mailing, its envelopes and its prices, and says what each accepts.

## What's proved and what's tested

The rules in SPEC.md are proved for every statement, and every template that's accepted:

- Every row prints exactly once.
- The total carried forward equals the one brought onto the next page.
- A group's heading always stays with its first row.
- Two customers never share the sides of one sheet.

It's also proved that no page overflows, that an optional notice never adds a sheet, and that every customer is counted exactly once. The proofs have three gaps:

- They follow each sum and page number as far as the band that's given it. Choosing a field's value, writing it as pounds and drawing the page are only tested.
- They go by the heights that were measured before the pages were broken. That the real values and a repeated heading take the same lines is only tested.
- No code is proved never to panic, or always to end. An index or a sum that isn't proved safe is checked as it runs.

Reading a template's bands, making the samples, finding awkward cases and definitions, saving, approving, Undo, marking a count as out of date, and all that the page shows are only tested. [The proofs in detail](#the-proofs-in-detail) has the rest.

## The rules

### Reading a template

Every line of wording and every setting is either used or reported as a mistake. Only comments are skipped.

- A line is a comment only if it's `#` alone, or starts with `#` and then a space or a tab. Any other, such as `#1 for freshness`, is read and tinted like one that starts with a letter.
- A template has to print `{amount}` in `[row]`, and `{balance}` in `[carried forward]` and `[brought forward]`. `{page_total}` doesn't stand in for them.
- A band's name that's indented, has lost a bracket or has more after it is a mistake, and isn't printed as wording.
- Giving a setting again is a mistake, even with the same value or under a second `[page]`. It's listed on each later line, whatever its value there, and names the setting and its first line.
- While `columns` has a mistake, even in the spelling of its name, no other line is blamed for its number of cells. That line's other mistakes are still listed.
- No-break spaces (U+00A0) at the end of a line are ignored, as ordinary spaces are, so a line of nothing else is empty. Elsewhere they stay. A soft hyphen (U+00AD) is read as if it weren't there, even in a name or a setting. Neither is taken out of the editor's text.
- Some hidden characters are mistakes. They are controls other than a tab, line separators, changes of direction other than a left-to-right mark, and U+E000, which fields are padded with. So is U+FE0F or a skin tone straight after a field, which would make an emoji of its last digit.

### Lines and pages

- Type is monospaced, as on a line printer, and a page is a number of lines. Text wraps and is never cut off.
- If the two sides of a `>>` don't fit together, each gets half of the line, and one that needs less leaves the rest to the other.
- Columns and the sides of a `>>` run from left to right. Right-to-left wording is turned around only within its own cell or side.
- A band is never split between pages. Unless it's an optional notice, one that fits on no page is a mistake, which is reported before any figure is. It points to the tallest band on the page that's too full.
- It's a mistake to take a statement past 999 pages.

### Figures

The figures are `{amount}`, `{balance}`, `{subtotal}`, `{page_total}`, `{opening}` and `{closing}`, each with its sign and its £. A sum that's typed into the wording is an ordinary word.

- A figure prints whole on one line, wherever it stands, and may move whole to the next. A word that's too long for a line is split around the figures in it.
- It's a mistake to leave a figure too little room on any sample. Each such line is listed once, with its widest figure's field as it's written, the characters that it needs, and those that it has.
- `{page_total}` is the sum of the rows on the page where it's printed, so that a bookkeeper can check one page at a time. The total brought forward plus the page's total is the total carried forward, from the opening balance on the first page to the closing balance on the last.
- Only rows count toward it, as the pages are finally printed with their keeps and optional notices. A return counts with its minus sign, so the total can be negative, and a page with no rows has £0.00.
- Any band may use `{page_total}`, and more than once. It has the same value everywhere on a page.

### Room for what depends on the page breaks

Some values aren't known until the pages are broken. A band keeps room for the widest that each could be, so that a page break can't change its height or whether a figure fits. Figures are judged with that room on every sample, wherever its breaks fall.

- `{balance}` keeps room for the statement's widest balance in the bands at a break: the header, the page footer, the brought and carried totals, and a repeated heading. A `[header]` does so even where it stands in for a missing `[first header]`. In `[first header]` itself, `{balance}` is the opening balance, and gives just the pages and mistakes that `{opening}` gives.
- `{page_total}` keeps room, in any band that uses it, for the widest sum of any run of neighbouring rows, even a run that's too long for one page. With the example's samples that's 9 characters, as the Amount column has. A template that doesn't use it keeps no room for it.
- Page numbers are measured as one digit wide. If the statement then has over 9 pages they're measured as two, and if it then has over 99, as three. A figure beside one is judged at the width that the number ends up with. So a line that's added elsewhere only leaves that figure too little room if it brings another digit.

### Keeps

A keep is a setting under `[page]` that holds some bands together on one page, to cure an awkward case. A value outside its range is a mistake that gives the range.

| Setting | Range | Default | What it holds |
|-|-|-|-|
| `keep heading = N` | 1 to 9 | 1 | A group's heading and its first N rows. It doesn't apply to a repeated heading. |
| `keep subtotal = N` | 0 to 9 | 0 | A subtotal and its group's last N rows |
| `keep footer = N` | 0 to 9 | 0 | The footer, the statement's last N rows, and everything between |

- With fewer rows, a keep holds them all. It does nothing if there are no rows, or its band is missing or empty.
- A heading's hold on its first row is never waived or parted. So a keep that holds a group's first row holds its heading too.
- A keep is waived wherever what it holds wouldn't fit by itself on a later page. That page has its header, its brought total, its page footer and any repeated heading, and a carried total unless nothing more is printed. Keeps that overlap are judged one by one.
- Each page ends at the last place that fits, leaves the page not empty, and parts no keep that isn't waived. If there's no such place, it ends where it would without keeps.

### Optional notices

An `[optional notice]` only prints where it's free, and there can be several. They print among the other notices, in the template's order, whole or not at all.

- A statement is laid out with none of them. Then each is tried in order, along with those already taken. It's taken if, compared with the statement just before, it adds no mistake, no sheet, and no break that parts a keep, waived or not. So one may use a blank back, and a short one may get in where an earlier one didn't. Everyone gets one that has no lines.
- One that's too tall is just left out, and so is one whose extra page number digit would leave a figure too little room. Its own figures are judged on every sample, even where it's left out.
- Each is listed under the mailing by up to six words from its first line of wording, with the number of customers who get it.

### Counting

- Sheets, envelopes, costs, the price of a line, awkward cases, optional notices and mistakes all go by every sample, even one that stands for nobody. The samples numbered k are those that `make_samples(k)` makes.
- For each length, the number of customers who have that many rows or fewer is rounded to the nearest whole number, with halves going up. A length's customers are shared equally among its twenty samples, and any left over go one each to the lowest numbers.
- The sample on show follows the typing, and the counts follow later. Counting never holds up typing. A change in **Settings** takes effect at once.
- A count is marked as out of date unless it belongs to the text and the settings on screen.
- If the script that counts can't be fetched, the page says so and keeps trying.

### Looking around

- Click a band on the paper, or a listed optional notice, to find its definition. The bar under the editor says what one more line in it would cost or, for an optional notice, how many fewer customers would get it.
- Drag across the chart to pick a length. Each bar is coloured in proportion to its customers: orange for those who gain sheets, blue for those who lose them, and the rest by envelope.
- The up and down arrows over the paper step through a length's twenty samples. Picking another length shows its number 1.
- Click an awkward case to jump to each sample that has it, in order of length and then of number. "A keep is parted" points to the page before each break that parts one, waived or not. "An optional notice is left out" points to the last page.

### Mistakes, approving and saved work

- A mistake in reading the text is listed at the next pause in the typing, and one in laying it out is listed when the count ends. A draft can't be approved until every sample has passed.
- While a draft has mistakes it isn't counted. The pages and counts are those of the last template that worked, or after a reload the approved one's, and are marked as out of date. A notice on those pages is found in the draft by its wording, and failing that by its place.
- Saved text that has been damaged is shown as it stands, with its mistakes.
- If the saved approved template has a mistake, a warning says so until another is approved. The **Approved** tab still shows its text, and **Mend it as the draft** copies that to the editor. Meanwhile the example's pages and counts stand in for its own, marked as out of date, and the draft is counted against those.
- Undo and Redo only ever give a text that the draft had. A run of typing is one step, and the last thousand steps are kept. They leave the draft alone on the Approved tab, or in a dialog.
- They start afresh when the draft is replaced by Discard, Open, Start over, Mend it as the draft or another tab, so none of those can be undone.

## Limits

- The statements, prices and envelopes' capacities are made up, and money is in pounds.
- The counts are estimates, and other samples would give other answers. The example's extra line costs 3,087 sheets. With forty other choices of twenty samples (numbers 21 to 820), it cost from 1,688 to 3,319, with a mean of 2,514 and a standard deviation of 411. So an answer can be a third above or below the mean, and the example's is nearly a quarter above it.
- The price of a line in `[overdue notice]` is much rougher still, and can show as nothing, since only a tenth of the samples are overdue.
- "Heading moved to join its row" also counts a heading that another keep moved.
- A word that's too long for a line can be split inside a flag, or before a Hindi or Thai vowel sign.
- Work is kept in local storage, where a browser that's killed can lose the last minute.
- Open takes a file of up to 50 KB. A longer draft can be downloaded, but only brought back by pasting it.
- In a 50 KB draft of 2,700 lines, each Undo takes a quarter of a second.
- On four cores, the example's counts come about a second after the last key, and those of a 14 KB `[row]` after about 15. Drawing such a row's 58 pages takes a fifth of a second at each pause in the typing.
- One `{page_total}` in the example's `[row]` or `[page footer]` doesn't measurably slow a count. Three hundred in `[row]` take 48 seconds to count, where as many of `{balance}` take 25.
- Fifty optional notices add about a fifth of a second to a count. With a thousand, it takes 12 seconds, and typing is held up for half a second at each pause.
- Centring the words on a `!` bar needs a browser that has CSS's `text-box`. In a window 1,000 to 1,100 pixels wide, the example's bars are four pixels tall and their words three, so the words touch one edge until the pages are enlarged.

## For programmers

    stet test       # runs the tests, which need Node 22.15 or later, and Chromium
    stet prove      # proves the claims
    stet release    # writes the site to site/dist

In site/src, template/ reads and typesets a template, rules/ lays out pages and sheets, and mailing/ makes the samples and counts them, as Wasm in workers. None of those has vars or views. The state is in the files above them, and views/ draws it. Three files are good places to start:

- rules/layout.stet claims the rules that every layout keeps.
- rules/spots.stet says what room each band keeps, and why.
- versions.stet says how a text moves from typed to counted.

Tests are filed by subject. Those of breaks, printing, figures and wrapping compare generated input with plain models of the rules. Page tests read back the owner's numbers, a mailing that was worked out by hand, and "Try it" above. Some things were only checked by hand: the speed of typing, a counting script that can't be fetched, Undo from the browser's menus or after an input method, and the pixels of a `!` bar.

The page uses Stet's look, panes, code_view, diff_view, data_table, undo, uploads, icons, dialog, toasts, tabs, tooltips and shortcuts. It leaves out zoomable, which shows one picture in a frame, since these pages are a scrolling list of bands to click. The awkward cases and optional notices are lists of buttons, and not tables. It has no menus or combobox, since its few commands fit on buttons and samples are picked from the chart. Stet has no part for charts here, so that is plain SVG.

### The proofs in detail

The three gaps above apply here too.

| Proved | Where | Only tested |
|-|-|-|
| Each setting is in force, or has a mistake on its line. | `parse_paper` | Finding the settings, reading `columns`, accepting a good setting, and blaming the later line of a repeat, even with the same value |
| Every row, heading, subtotal and notice is placed once and in order, with the footer last. Only an optional notice is left out. An overdue notice goes to just those who are overdue. | `lay_out` | That all but the rows are then printed as they were placed |
| The running total goes from the opening balance to that plus all the rows, by each page's rows. A group's total is the sum of its rows. | `lay_out`, `group_total` | That `{closing}` is that last total, and `{subtotal}` its own group's |
| Breaking into pages only fails if something fits on no later page, or the first can't carry a total. | `paginate` | That nothing else refuses a statement but too many pages or a figure that's too wide |
| No statement has over 999 pages, or a page number wider than was measured. Each layout is checked for both as it's made. | `lay_out` | That no more digits are measured than are needed |
| Each keep holds and is waived as "Keeps" says, and each page ends where it says. | `keeps_in`, `paginate`, `lay_out` | Flagging a parted keep |
| A statement has no more sheets, or breaks that part a keep, than with its optional notices left out. Trying one never gets it refused, though a figure in one can. | `lay_out`, `lay_out_plain` | Taking a notice whenever it's free, that deleting them is like leaving them out, counting those breaks, and judging those figures |
| The row band prints once for every row, in order. Each heading has its row straight under it. Every band is given its page's number, and the number of pages. | `print_pages` | That a group which runs on gets its heading again |
| Each break has one carried band and one brought band, both given the running total. Both have `{balance}`, and a row has `{amount}`. | `print_pages`, `parse` | Looking for a field in a band, and which balance other bands are given |
| Every band is given the sum of its page's rows, which takes the total brought to the total carried. That's within the range that its room is worked out from. | `print_pages`, `page_total_range` | Working out and keeping that room, that it's no more than the rule says, and that a template without `{page_total}` is unaffected |
| A page's bands and spare lines add up to the paper's lines. Measuring a band and printing it agree on its height. | `print_pages`, `typeset`, `height_of` | |
| Wrapping loses only spaces, and adds or moves nothing. A line is within its width, unless it's one letter or one figure. | `wrap`, `line_spans` | Which spaces are kept, filling each line, joining cells, where a letter starts, and that no text is wider than it has bytes |
| Wrapping never breaks a figure that it's told of. A figure is reported just when it's wider than its cell or side, and each line's widest is listed once. | `fill`, `line_spans`, `height_of`, `worst_on_each_line` | Telling the wrapping of each figure, sharing a `>>` line, and refusing the template |
| A template is counted just when every sample can be laid out, each with its own sheets and optional notices. Otherwise there's a mistake to show. | `run_samples`, `try_set`, `conclude`, `Refusal.problems` | Gathering the workers' answers, which mistakes are listed and how, adding up who gets a notice, and printing the sample on show with its own layout |
| Each customer gets all their own pages, in order, on no more sheets than those need. | `print_run`, `sheets_for`, `onto_sheets` | |
| Customers are rounded and shared as "Counting" says, and counted with their sample's sheets. | `customers_by_sample`, `share_out`, `share_equally`, `batches_of` | How common each length is, and that its customers go to its own samples |
| Each statement and its sheets are counted once, under the smallest envelope that holds them. Each size costs its postage and its sheets, and the totals are the sums of the three. | `tally`, `Tally.overall` | The difference between the two versions, and the price of a line |
