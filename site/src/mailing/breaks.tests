// The owner's small examples of where pages break, each on sample 1 of its length.
import ../helpers { template_of }
import ../rules/printing { PrintedPage, print_pages }
import ../template/template { BandKind }
import ./awkward { Case, find_awkward }
import ./run { run_samples }
import ./samples { Sample }

const bare = "[page]\nlines = 10\nwidth = 30\n[row]\n\{amount}\n[brought forward]\n\{balance}\n[carried forward]\n\{balance}"

const keep = "[page]\nkeep footer = 3"
const footer = "[footer]\nPay \{closing}"

fn band(kind: BandKind, lines: Size) -> Text { "[{kind.label}]{"\nx".repeat(lines)}" }

data Seen { pages: List<PrintedPage>, findings: List<(Case, Int)> }

fn seen(rows: Int, more: [Str]) -> Seen {
  (template, statement) = (template_of([bare, more.join("\n")]), Sample { rows }.statement())
  outcome = run_samples(template, [statement]).outcomes[0]
  Seen {
    pages: print_pages(template, statement, outcome.layout),
    findings: find_awkward(outcome, template.paper.sides, none).map(it => (it.case, it.page + 1)),
  }
}

// How many bands of this kind are on each page.
fn Seen.count(self, kind: BandKind) -> List<Int> {
  @pages.map(page => Int(page.bands.count(it => it.name.kind == kind)))
}

fn Seen.pages_with(self, case: Case) -> List<Int> {
  @findings.filter(it => it.0 == case).map(it => it.1)
}

test "the footer takes the last three rows with it" {
  expect seen(9, [keep, footer]).count(:row) == [9]
  expect seen(10, [keep, footer]).count(:row) == [7, 3]
  expect seen(18, [keep, footer]).count(:row) == [9, 6, 3]
  expect seen(11, [keep]).count(:row) == [9, 2]
}

test "a notice between the rows and the footer goes with them" {
  found = seen(5, [keep, footer, band(:notice, 5)])
  expect found.count(:row) == [2, 3] and found.pages_with(:parted_keep) == []
}

test "a keep that fits on no later page is waived, and the page before the break is flagged" {
  found = seen(5, [keep, footer, band(:notice, 6)])
  expect found.count(:row) == [5, 0] and found.pages_with(:parted_keep) == [1]
  expect found.count(:notice) == [0, 1] and found.count(:footer) == [0, 1]
}

test "a keep is parted sooner than leave the first page empty" {
  found = seen(3, [keep, footer, band(:first_header, 7)])
  expect found.count(:row) == [2, 1] and found.pages_with(:parted_keep) == [1]
}
