// The measured blocks of a statement, with or without its optional notices.
import ../template/template { Template }
import ./flow { Part, amount_of, are_in_order, headings_lead_rows, is_due, is_notice_for, rows_of }
import ./measured { are_measured, repeated_height }
import ./pagination { Block }
import ./spots { Spot, base_spot }
import ./statement { Statement }

// `left_out` goes by the positions of the template's bands.
pub fn is_left_out(part: Part, left_out: [Bool]) -> Bool {
  part is :notice(band) and left_out.get(band) == true
}

// `parts` has all that the statement could get but for what's left out, once each and in order.
pub spec fn are_parts_of(
  parts: [Part],
  left_out: [Bool],
  template: Template,
  statement: Statement,
) -> Bool {
  opaque
  parts.flat_map(rows_of) == range_list(0, statement.rows.size)
    and headings_lead_rows(parts)
    and are_in_order(parts)
    and parts.last() == :footer
    and parts[0] is not :row(_)
    and every part: Part {
      parts.has(part) == (could_get(part, template, statement) and not is_left_out(part, left_out))
    }
}

spec fn could_get(part: Part, template: Template, statement: Statement) -> Bool {
  if part is :notice(band) {
    is_notice_for(band, template, statement)
  } else {
    is_due(part, statement.rows, [])
  }
}

// Each block has its own part's amount and heights.
pub spec fn are_blocks_of(
  blocks: [Block],
  template: Template,
  statement: Statement,
  page_digits: Int,
) -> Bool {
  opaque
  base = base_spot(statement, page_digits)
  are_measured(blocks, statement.opening, template, statement, base)
    and blocks.sum(block => block.amount) == statement.rows.sum(row => row.amount)
    and every block in blocks {
      block.amount == amount_of(block.part, statement.rows)
        and block.repeat_height == repeated_height(block.part, template, statement, base)
    }
}

pub spec fn parts_in(blocks: [Block]) -> [Part] { blocks.map(block => block.part) }

pub spec fn without(blocks: [Block], left_out: [Bool]) -> [Block] {
  blocks.filter(block => not is_left_out(block.part, left_out))
}

// Leaving out some notices loses nothing else, and moves nothing.
pub proof fn parts_stay(all: [Block], left_out: [Bool], template: Template, statement: Statement) {
  require are_parts_of(parts_in(all), [], template, statement)
  claim are_parts_of(parts_in(without(all, left_out)), left_out, template, statement)

  members_stay(all, left_out)
  rows_stay(all, left_out)
  order_stays(all, left_out)
  headings_stay(all, left_out)
}

proof fn members_stay(all: [Block], left_out: [Bool]) {
  claim every part: Part {
    parts_in(without(all, left_out)).has(part)
      == (parts_in(all).has(part) and not is_left_out(part, left_out))
  }

  claim if parts_in(all).last() == :footer { parts_in(without(all, left_out)).last() == :footer }

  if all.size > 0 { members_stay(all[..all.size - 1], left_out) }
}

proof fn rows_stay(all: [Block], left_out: [Bool]) {
  claim parts_in(without(all, left_out)).flat_map(rows_of) == parts_in(all).flat_map(rows_of)

  if all.size > 0 { rows_stay(all[..all.size - 1], left_out) }
}

proof fn order_stays(all: [Block], left_out: [Bool]) {
  require are_in_order(parts_in(all))
  claim are_in_order(parts_in(without(all, left_out)))

  if all.size > 0 { order_stays(all[..all.size - 1], left_out) }
}

proof fn headings_stay(all: [Block], left_out: [Bool]) {
  require headings_lead_rows(parts_in(all))
  claim headings_lead_rows(parts_in(without(all, left_out)))
  claim if all.size > 0 and all[0].part is not :notice(_) {
    without(all, left_out).first() == all[0]
  }

  if all.size > 0 { headings_stay(all[1..], left_out) }
}

// The other blocks need no measuring again, since a notice doesn't change the balance.
pub proof fn blocks_stay(
  all: [Block],
  left_out: [Bool],
  template: Template,
  statement: Statement,
  page_digits: Int,
) {
  require are_blocks_of(all, template, statement, page_digits)
  claim are_blocks_of(without(all, left_out), template, statement, page_digits)

  base = base_spot(statement, page_digits)
  heights_stay(all, left_out, template, statement, base)
}

proof fn heights_stay(
  all: [Block],
  left_out: [Bool],
  template: Template,
  statement: Statement,
  base: Spot,
) {
  require are_measured(all, statement.opening, template, statement, base)
  require every block in all {
    if block.part is :notice(_) { block.amount == 0 }
  }

  claim are_measured(without(all, left_out), statement.opening, template, statement, base)
  claim without(all, left_out).sum(block => block.amount) == all.sum(block => block.amount)

  if all.size > 0 {
    heights_stay(all[..all.size - 1], left_out, template, statement, base)
  }
}
