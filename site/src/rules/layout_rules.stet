// Says, for the proofs, what's true of every layout, whichever optional notices it has.
import ../template/template { Template }
import ./body { are_parts_of }
import ./flow { amount_of, headings_lead_rows }
import ./keeps { are_keeps_of }
import ./laid_out { Layout }
import ./measured { is_measured }
import ./pagination { fits, is_fullest, parts_no_keep_needlessly }
import ./statement { Statement }

// The steps that make a layout pass this on to `lay_out`, whose claims spell it out.
pub spec fn keeps_every_rule(layout: Layout, template: Template, statement: Statement) -> Bool {
  are_optional(layout.left_out, template)
    and are_parts_of(layout.parts(), layout.left_out, template, statement)
    and adds_up(layout, statement)
    and carries_over_breaks(layout)
    and keeps_headings_with_rows(layout)
    and breaks_by_its_keeps(layout, template)
    and is_measured(layout, template, statement)
    and digits_in(layout.pages.size) <= layout.page_digits <= 3
}

// Only optional notices are left out.
pub spec fn are_optional(left_out: [Bool], template: Template) -> Bool {
  left_out.size == template.bands.size and every at, band in template.bands {
    if left_out[at] { band.kind == :optional_notice }
  }
}

// The total starts at the opening balance, each page adds its own rows, and it ends at the closing
// balance.
pub spec fn adds_up(layout: Layout, statement: Statement) -> Bool {
  layout.pages.first()?.brought == statement.opening
    and layout.pages[layout.pages.size - 1].carried
      == statement.opening + statement.rows.sum(row => row.amount)
    and every page in layout.pages {
      page.carried == page.brought + page.blocks.sum(block => amount_of(block.part, statement.rows))
    }
}

pub spec fn carries_over_breaks(layout: Layout) -> Bool {
  every i in 1..layout.pages.size { layout.pages[i].brought == layout.pages[i - 1].carried }
}

pub spec fn keeps_headings_with_rows(layout: Layout) -> Bool {
  every page in layout.pages { headings_lead_rows(page.parts()) }
}

pub spec fn breaks_by_its_keeps(layout: Layout, template: Template) -> Bool {
  blocks = layout.blocks()
  are_keeps_of(layout.keeps, blocks, template.paper.kept) and every index, page in layout.pages {
    end = page.start + page.blocks.size
    fits(blocks, layout.room, index, page)
      and is_fullest(blocks, layout.keeps, layout.room, index, page.start, end)
      and parts_no_keep_needlessly(blocks, layout.keeps, layout.room, index, page.start, end)
  }
}

pub spec fn digits_in(number: Int) -> Int {
  if number < 10 { 1 } else if number < 100 { 2 } else if number < 1000 { 3 } else { 4 }
}
