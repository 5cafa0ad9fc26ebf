// Finds the pages that a designer would want to look at.
import ../rules/flow { Part }
import ../rules/laid_out { Layout }
import ../rules/sheets { Sides }
import ./run { Outcome }

pub table Case    | label: Str {
  extra_sheet     | "More sheets than approved"
  footer_alone    | "Only a footer on the last page"
  notice_page     | "A page of notices, with no rows"
  no_line_spare   | "Last sheet full to its last line"
  parted_subtotal | "Subtotal parted from its rows"
  lone_row        | "A group breaks after one row"
  moved_heading   | "Heading moved to join its row"
  no_rows         | "No rows at all"
  parted_keep     | "A keep is parted"
  notice_left_out | "An optional notice is left out"
}

// Pages are counted from 0.
pub data Finding { case: Case, page: Int }

// The findings are in order of their pages.
pub fn find_awkward(outcome: Outcome, sides: Sides, approved_sheets: Int?) -> List<Finding> {
  var findings = List<Finding>()
  for page in 0..outcome.layout.pages.size {
    for case in Case.all {
      if case.is_on(page, outcome, sides, approved_sheets) { findings.push(Finding { case, page }) }
    }
  }

  findings
}

// The cases that a statement has by itself, without being compared with its approved pages.
pub fn cases_in(outcome: Outcome, sides: Sides) -> List<Case> {
  findings = find_awkward(outcome, sides, none)
  Case.all.filter(case => findings.any(it => it.case == case))
}

fn Case.is_on(self, page: Int, outcome: Outcome, sides: Sides, approved_sheets: Int?) -> Bool {
  pages = outcome.layout.pages
  blocks = pages[page].blocks
  is_last = page + 1 == pages.size

  // What's printed first after a break. Notices and the footer come after all the rows.
  opener: Part? = if page == 0 { none } else { blocks.first_where(block => block.height > 0)?.part }

  match self {
    :extra_sheet => is_last and approved_sheets is some(before) and outcome.sheets.size > before
    :footer_alone => opener is some(:footer)
    :notice_page => opener is some(:notice(_))
    :parted_subtotal => opener is some(:subtotal(_))
    :no_rows => page == 0 and not pages.any(it => it.blocks.any(block => block.part is :row(_)))
    :parted_keep => outcome.layout.parts_keep_after(pages[page])
    :notice_left_out => is_last and outcome.layout.left_out.has(true)
    :lone_row => not is_last and breaks_after_first_row(outcome.layout, page)
    :moved_heading =>
      opener is some(:heading(_)) and blocks[0].height <= outcome.layout.spare_lines(page - 1)
    :no_line_spare => {
      has_blank_back = sides == :both and pages.size % 2 == 1
      is_last and not has_blank_back and outcome.layout.spare_lines(page) == 0
    }
  }
}

fn breaks_after_first_row(layout: Layout, page: Int) -> Bool {
  [.., heading, _] = layout.pages[page].blocks else return false
  heading.part is :heading(_)
    and heading.height > 0
    and layout.pages[page + 1].blocks[0].part is :row(_)
}
