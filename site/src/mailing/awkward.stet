// Finds the pages that a designer would want to look at.
import ../rules/flow { Part }
import ../rules/layout { Layout }
import ../rules/sheets { Sides }
import ./run { Outcome, Run }

pub table Case    | label: Str {
  extra_sheet     | "More sheets than approved"
  footer_alone    | "Only a footer on the last page"
  notice_page     | "A page of notices, with no rows"
  no_line_spare   | "Last sheet full to its last line"
  parted_subtotal | "Subtotal parted from its rows"
  lone_row        | "A group breaks after one row"
  moved_heading   | "Heading moved to join its row"
  no_rows         | "No rows at all"
}

// Samples and pages are both counted from 0.
pub data Finding { case: Case, sample: Int, page: Int }

// The findings are in order of their samples, and then of their pages.
pub fn find_awkward(run: Run, approved: Run) -> List<Finding> {
  var findings = List<Finding>()
  for sample, outcome in run.outcomes {
    for page in 0..outcome.layout.pages.size {
      for case in Case.all {
        if case.is_on(
          page,
          outcome,
          run.template.paper.sides,
          approved.outcomes[sample].sheets.size,
        ) {
          findings.push(Finding { case, sample, page })
        }
      }
    }
  }

  findings
}

// The next sample after `current` that has this case. After the last, it goes back to the first.
pub fn next_finding(findings: [Finding], case: Case, current: Int) -> Finding? {
  findings.filter(it => it.case == case).min_by(it => (it.sample <= current, it.sample, it.page))
}

// A customer is counted once, however many of their pages have the case.
pub fn customers_with(findings: [Finding], case: Case, audience: [Int]) -> Int {
  samples = Set.of(findings.filter(it => it.case == case).map(it => it.sample))
  var customers = 0
  for sample in samples { customers += audience[sample] }
  customers
}

// The cases that a statement has by itself, without being compared with its approved pages.
pub fn cases_in(outcome: Outcome, sides: Sides) -> List<Case> {
  pages = List.filled_by(outcome.layout.pages.size, page => Int(page))
  Case.all.filter(case => pages.any(page => case.is_on(page, outcome, sides, none)))
}

fn Case.is_on(self, page: Int, outcome: Outcome, sides: Sides, approved_sheets: Int?) -> Bool {
  pages = outcome.layout.pages
  blocks = pages[page].blocks
  is_last = page + 1 == pages.size

  // What's printed first after a break. Notices and the footer come after all the rows.
  opener: Part? = if page == 0 { none } else { blocks.first_where(block => block.height > 0)?.part }

  match self {
    :extra_sheet => is_last and approved_sheets is some(before) and outcome.sheets.size > before
    :footer_alone => opener is some(:footer)
    :notice_page => opener is some(:notice(_))
    :parted_subtotal => opener is some(:subtotal(_))
    :no_rows => page == 0 and not pages.any(it => it.blocks.any(block => block.part is :row(_)))
    :lone_row => not is_last and breaks_after_first_row(outcome.layout, page)
    :moved_heading =>
      opener is some(:heading(_)) and blocks[0].height <= outcome.layout.spare_lines(page - 1)
    :no_line_spare => {
      has_blank_back = sides == :both and pages.size % 2 == 1
      is_last and not has_blank_back and outcome.layout.spare_lines(page) == 0
    }
  }
}

fn breaks_after_first_row(layout: Layout, page: Int) -> Bool {
  [.., heading, _] = layout.pages[page].blocks else return false
  heading.part is :heading(_)
    and heading.height > 0
    and layout.pages[page + 1].blocks[0].part is :row(_)
}
