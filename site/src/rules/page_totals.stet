// Shows, for the proofs, that what a page adds to the running total is the sum of its own rows.
import ./flow { amount_of, rows_of }
import ./laid_out { Layout }
import ./layout_rules { adds_up }
import ./money { Money }
import ./pagination { Block, Page }
import ./statement { Statement }

// `rows` are positions in the statement.
pub spec fn sum_of(rows: [Int], statement: Statement) -> Money {
  rows.sum(row => statement.rows.get(row)?.amount else 0)
}

// Whether some run of neighboring rows adds up to `total`.
pub spec fn is_sum_of_run(total: Money, statement: Statement) -> Bool {
  any end in 0..=statement.rows.size {
    any start in 0..=end { total == statement.rows[start..end].sum(row => row.amount) }
  }
}

spec fn row_positions(blocks: [Block]) -> [Int] {
  blocks.map(block => block.part).flat_map(rows_of)
}

spec fn rows_on(pages: [Page]) -> [Int] { row_positions(pages.flat_map(page => page.blocks)) }

pub proof fn pages_add_their_rows(layout: Layout, statement: Statement) {
  require layout.parts().flat_map(rows_of) == range_list(0, statement.rows.size)
  require adds_up(layout, statement)
  claim every page in layout.pages {
    page.carried - page.brought == sum_of(page.parts().flat_map(rows_of), statement)
      and is_sum_of_run(page.carried - page.brought, statement)
  }

  prove every index, page in layout.pages {
    page.carried - page.brought == sum_of(page.parts().flat_map(rows_of), statement)
      and is_sum_of_run(page.carried - page.brought, statement)
  } by {
    only_rows_count(page.blocks, statement)
    rows_around(layout.pages, index)
    middle_is_run(
      rows_on(layout.pages[..index]),
      row_positions(page.blocks),
      rows_on(layout.pages[index + 1..]),
      statement,
    )
  }
}

proof fn only_rows_count(blocks: [Block], statement: Statement) {
  claim blocks.sum(block => amount_of(block.part, statement.rows))
    == sum_of(row_positions(blocks), statement)

  if blocks.size > 0 { only_rows_count(blocks[..blocks.size - 1], statement) }
}

proof fn rows_around(pages: [Page], index: Int) {
  require 0 <= index < pages.size
  claim rows_on(pages)
    == rows_on(pages[..index]) + row_positions(pages[index].blocks) + rows_on(pages[index + 1..])
}

proof fn middle_is_run(before: [Int], own: [Int], after: [Int], statement: Statement) {
  require before + own + after == range_list(0, statement.rows.size)
  claim is_sum_of_run(sum_of(own, statement), statement)

  run_adds_up(own, before.size, statement)
}

proof fn run_adds_up(rows: [Int], start: Int, statement: Statement) {
  require 0 <= start and start + rows.size <= statement.rows.size
  require every at, row in rows { row == start + at }
  claim sum_of(rows, statement) == statement.rows[start..start + rows.size].sum(row => row.amount)

  if rows.size > 0 { run_adds_up(rows[..rows.size - 1], start, statement) }
}
