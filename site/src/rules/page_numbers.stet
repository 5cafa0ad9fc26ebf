// Lays a statement out with the fewest digits that will number its pages. Wider numbers can make a
// band taller, so each width is measured and broken into pages in turn.
import ../template/misfit { Misfit }
import ../template/template { Template }
import ./body { are_blocks_of, are_parts_of, blocks_stay, is_left_out, parts_in, parts_stay }
import ./flow { Part, headings_lead_rows }
import ./keeps { keeps_in }
import ./laid_out { Layout }
import ./layout_rules {
  adds_up, are_optional, breaks_by_its_keeps, carries_over_breaks, keeps_every_rule,
  keeps_headings_with_rows,
}
import ./measure { Measures, are_measures_of, measures_of }
import ./measured { is_measured, is_room_for, pages_are_measured }
import ./pagination { Block, NoRoom, Page, Room, fits, paginate }
import ./spots { base_spot }
import ./statement { Statement }

pub const most_pages = 999

// The narrowest come first. Each is a number of digits, and the most pages that those can number.
const page_number_widths = [(1, 9), (2, 99), (3, most_pages)]

// `part` fits on no page, with this much room kept for page numbers.
pub data TooTall { part: Part?, page_digits: Int }

// Some of a statement's figures can't be printed whole.
pub data TooNarrow { misfits: List<Misfit> }

// A statement would have over `most_pages`.
pub data TooManyPages {}

// Measuring is most of the work, so `known` keeps what's been measured, with the narrowest page
// numbers first.
pub fn lay_out_without(
  left_out: [Bool],
  template: Template,
  statement: Statement,
  edit known: List<Measures>,
) -> Layout {
  proved require are_optional(left_out, template) and are_measures_of(known, template, statement)
  claim are_measures_of(known, template, statement)
  claim if succeeds {
    keeps_every_rule(result, template, statement) and result.left_out == left_out
  }

  claim if fails TooNarrow(found) { not found.misfits.is_empty() }

  for (page_digits, most) in page_number_widths {
    if known.size < page_digits { known.push(measures_of(template, statement, known.size + 1)) }
    measures = known[page_digits - 1]
    blocks = measures.blocks.filter(block => not is_left_out(block.part, left_out))
    proof parts_stay(measures.blocks, left_out, template, statement)
    proof blocks_stay(measures.blocks, left_out, template, statement, page_digits)
    layout = onto_pages(blocks, measures.room, left_out, template, statement, page_digits)
    if layout.pages.size > most { continue }
    if not measures.misfits.is_empty() { fail TooNarrow { misfits: measures.misfits } }
    return layout
  }

  fail TooManyPages {}
}

fn onto_pages(
  blocks: [Block],
  room: Room,
  left_out: [Bool],
  template: Template,
  statement: Statement,
  page_digits: Int,
) -> Layout {
  spec base = base_spot(statement, page_digits)
  proved require is_room_for(room, template, statement, base)
  proved require are_parts_of(parts_in(blocks), left_out, template, statement)
  proved require are_blocks_of(blocks, template, statement, page_digits)
  claim if succeeds {
    result.left_out == left_out and result.page_digits == page_digits
  }

  claim if succeeds { are_parts_of(result.parts(), left_out, template, statement) }
  claim if succeeds { adds_up(result, statement) and carries_over_breaks(result) }
  claim if succeeds { breaks_by_its_keeps(result, template) }
  claim if succeeds { keeps_headings_with_rows(result) }
  claim if succeeds { is_measured(result, template, statement) }

  keeps = keeps_in(blocks, template.paper.kept)
  pages = paginate(blocks, keeps, room, statement.opening) catch NoRoom(no_room) {
    fail TooTall { part: no_room.part, page_digits }
  }

  layout = Layout { room, pages, page_digits, keeps, left_out }
  prove every index, page in layout.pages { headings_lead_rows(page.parts()) } by {
    page_keeps_its_headings(blocks, room, index, page, left_out, template, statement)
  }

  proof pages_are_measured(layout, blocks, template, statement, base)
  layout
}

proof fn page_keeps_its_headings(
  blocks: [Block],
  room: Room,
  index: Int,
  page: Page,
  left_out: [Bool],
  template: Template,
  statement: Statement,
) {
  require are_parts_of(parts_in(blocks), left_out, template, statement)
  require fits(blocks, room, index, page)
  claim headings_lead_rows(page.parts())

  prove every at, block in page.blocks { parts_in(blocks)[page.start + at] == block.part }
}
