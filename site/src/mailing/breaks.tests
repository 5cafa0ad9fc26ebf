// The owner's small examples of where pages break, each on sample 1 of its length.
import ../helpers { plain_band, smallest_source, template_of }
import ../rules/money { pounds }
import ../rules/printing { PrintedPage, print_pages }
import ../template/template { BandKind }
import ./awkward { Case, find_awkward }
import ./run { run_samples }
import ./samples { Sample }

const keep = "[page]\nkeep footer = 3"
const footer = "[footer]\nPay \{closing}"

data Seen { pages: List<PrintedPage>, findings: List<(Case, Int)> }

fn seen(rows: Int, more: [Str]) -> Seen {
  template = template_of(["[page]\nlines = 10\nwidth = 30", smallest_source, more.join("\n")])
  statement = Sample { rows }.statement()
  outcome = run_samples(template, [statement]).outcomes[0]
  Seen {
    pages: print_pages(template, statement, outcome.layout),
    findings: find_awkward(outcome, template.paper.sides, none).map(it => (it.case, it.page + 1)),
  }
}

// How many bands of this kind are on each page.
fn Seen.count(self, kind: BandKind) -> List<Int> {
  @pages.map(page => Int(page.bands.count(it => it.name.kind == kind)))
}

fn Seen.pages_with(self, case: Case) -> List<Int> {
  @findings.filter(it => it.0 == case).map(it => it.1)
}

fn Seen.last_lines(self) -> List<Text> {
  @pages.map(page => page.bands[page.bands.size - 1].lines[0].text)
}

test "the footer takes the last three rows with it" {
  expect seen(9, [keep, footer]).count(:row) == [9]
  expect seen(10, [keep, footer]).count(:row) == [7, 3]
  expect seen(18, [keep, footer]).count(:row) == [9, 6, 3]
  expect seen(11, [keep]).count(:row) == [9, 2]
}

test "a notice between the rows and the footer goes with them" {
  found = seen(5, [keep, footer, plain_band(:notice, 5)])
  expect found.count(:row) == [2, 3] and found.pages_with(:parted_keep) == []
}

test "a keep that fits on no later page is waived, and the page before the break is flagged" {
  found = seen(5, [keep, footer, plain_band(:notice, 6)])
  expect found.count(:row) == [5, 0] and found.pages_with(:parted_keep) == [1]
  expect found.count(:notice) == [0, 1] and found.count(:footer) == [0, 1]
}

test "a keep is parted sooner than leave the first page empty" {
  found = seen(3, [keep, footer, plain_band(:first_header, 7)])
  expect found.count(:row) == [2, 1] and found.pages_with(:parted_keep) == [1]
}

test "an optional notice gets in unless it would part a keep" {
  optional = plain_band(:optional_notice, 6)
  expect seen(3, [keep, footer, optional]).count(:optional_notice) == [1]

  refused = seen(5, [keep, footer, optional])
  expect refused.count(:optional_notice) == [0] and refused.pages_with(:notice_left_out) == [1]

  overleaf = seen(5, [footer, optional])
  expect overleaf.count(:optional_notice) == [0, 1] and overleaf.count(:footer) == [0, 1]
  expect overleaf.pages_with(:notice_left_out) == []
}

test "an optional notice is tried with the page numbers that it would need" {
  more: List<Text> = [
    "[page footer]",
    `Harrow & Finch Ltd >> Page {page} of {pages}`,
    plain_band(:optional_notice, 1),
  ]
  for (rows, pages, notices) in [(64, 9, 1), (65, 9, 0), (66, 11, 1)] {
    found = seen(rows, more)
    expect found.pages.size == pages and found.count(:optional_notice).sum() == notices
  }

  without = seen(65, more)
  expect without.pages.all(page => page.bands.last()?.lines.size == 1)
  expect without.pages_with(:notice_left_out) == [9]
}

test "a short optional notice gets in after a tall one, and in the template's order" {
  notices = [
    plain_band(:optional_notice, 60), plain_band(:notice, 1), plain_band(:optional_notice, 1),
    plain_band(:notice, 1),
  ]
  found = seen(1, notices)
  expect found.pages[0].bands.map(it => it.position) == [0, 4, 5, 6]
  expect found.pages_with(:notice_left_out) == [1]
}

// Without the notice, all the rows and the footer would fit on the first page.
test "a page's total goes by the pages that an optional notice makes" {
  foot = "[page footer]\n\{page_total}"
  rows = Sample { rows: 8 }.statement().rows
  expect seen(8, [keep, footer, foot]).last_lines() == [pounds(rows.sum(it => it.amount))]
  expect seen(8, [keep, footer, foot, plain_band(:optional_notice, 2)]).last_lines()
    == [pounds(rows[..5].sum(it => it.amount)), pounds(rows[5..].sum(it => it.amount))]
}

// With a second digit, the page footer's right side leaves its figure too little room.
test "an optional notice that would bring on a mistake elsewhere is left out" {
  foot = "[page footer]\n^ \{closing} >> xxxx\{pages}"
  optional = plain_band(:optional_notice, 1)
  expect seen(56, [foot, optional]).count(:optional_notice) == List.filled(9, 0)
  expect seen(56, [foot.replace("xxxx", "xxx"), optional]).count(:optional_notice)
    == List.filled(9, 0) + [1]
}
