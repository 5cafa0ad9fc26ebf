// Lays a statement onto pages with a template, and claims the rules that every layout keeps.
import ../template/template { Template }
import ./flow {
  amount_of, are_in_order, band_of, closes_group, headings_lead_rows, is_notice_for, opens_group,
  rows_of,
}
import ./laid_out { Layout }
import ./layout_rules { are_optional, breaks_by_its_keeps, digits_in }
import ./measured { is_measured }
import ./optional_notices { add_free_notices, lay_out_plain }
import ./page_numbers { TooNarrow }
import ./sheets { sheets_needed }
import ./statement { Statement }

pub fn lay_out(template: Template, statement: Statement) -> Layout {
  // Every row prints exactly once, and in order.
  claim if succeeds {
    result.parts().flat_map(rows_of) == range_list(0, statement.rows.size)
  }

  // The total carried forward equals the one brought onto the next page.
  claim if succeeds {
    every i in 1..result.pages.size { result.pages[i].brought == result.pages[i - 1].carried }
  }

  // Nobody is shown a wrong total. It starts at the opening balance, each page adds its own rows,
  // and it ends at what the customer owes.
  claim if succeeds { result.pages.first()?.brought == statement.opening }
  claim if succeeds {
    every page in result.pages {
      page.carried == page.brought + page.blocks.sum(block => amount_of(block.part, statement.rows))
    }
  }

  claim if succeeds {
    result.pages[result.pages.size - 1].carried
      == statement.opening + statement.rows.sum(row => row.amount)
  }

  // Every group has a heading, which has its first row straight after it on the same page.
  claim if succeeds {
    every row in 0..statement.rows.size {
      result.parts().has(:heading(row)) == opens_group(statement.rows, row)
    }
  }

  claim if succeeds {
    every page in result.pages { headings_lead_rows(page.parts()) }
  }

  // Every group has a subtotal. Each customer gets just the notices that are meant for them, and
  // only an optional one is ever left out.
  claim if succeeds {
    every row: Int {
      result.parts().has(:subtotal(row))
        == (0 <= row < statement.rows.size and closes_group(statement.rows, row))
    }
  }

  claim if succeeds {
    every band: Int {
      result.parts().has(:notice(band))
        == (is_notice_for(band, template, statement) and not result.left_out[band])
    }
  }

  claim if succeeds { are_optional(result.left_out, template) }

  // Nothing is placed twice or out of its order, and the footer comes last.
  claim if succeeds {
    are_in_order(result.parts()) and result.parts().last() == :footer
  }

  // Nobody who has paid on time is told that they're overdue.
  claim if succeeds and not statement.is_overdue {
    every part in result.parts() {
      if band_of(part, template) is some(at) { template.bands.get(at)?.kind != :overdue_notice }
    }
  }

  // Each page ends at the last place that its keeps allow. It only parts one if that keep is
  // waived, or the page has nowhere else to end.
  claim if succeeds { breaks_by_its_keeps(result, template) }

  // An optional notice never adds a sheet, or a break that parts a keep.
  spec sides = template.paper.sides
  claim if succeeds {
    lay_out_plain(template, statement) returns found
      and sheets_needed(result.pages.size, sides) <= sheets_needed(found.0.pages.size, sides)
      and result.parting_breaks() <= found.0.parting_breaks()
  }

  // Nor does trying one ever get a statement refused.
  claim if fails { lay_out_plain(template, statement) fails _ }

  // No page overflows, going by the heights of the bands that will be printed there.
  claim if succeeds { is_measured(result, template, statement) }

  // No page number is wider than it was measured.
  claim if succeeds { result.pages.size <= 999 }
  claim if succeeds { digits_in(result.pages.size) <= result.page_digits <= 3 }

  // A run goes on past this failure, and only knows of it afterward by its misfits.
  claim if fails TooNarrow(found) { not found.misfits.is_empty() }

  (plain, measured) = lay_out_plain(template, statement)
  add_free_notices(plain, measured, template, statement)
}
