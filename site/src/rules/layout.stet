// Measures a statement with a template, and lays it onto pages.
import ../template/misfit { Misfit }
import ../template/template { BandKind, Template }
import ../template/typeset { height_of }
import ./body { are_blocks_of, are_parts_of, blocks_stay, is_left_out, parts_in, parts_stay }
import ./flow {
  Part, amount_of, are_in_order, ascends, band_of, closes_group, last_heading, rows_follow_headings,
  headings_lead_rows, opens_group, parts_of, rows_of,
}
import ./keeps { are_keeps_of, keeps_in }
import ./measured {
  are_measured, height_at, is_measured, is_room_for, pages_are_measured, repeated_height,
  role_height,
}
import ./pagination {
  Block, Keep, NoRoom, Page, Room, fits, is_fullest, paginate, parts_no_keep_needlessly,
}
import ./sheets { Sides, sheets_for, sheets_needed }
import ./spots { Spot, base_spot }
import ./statement { Statement }

// `page_digits` is the room that was kept for each page number. `keeps` has the waived ones too.
// `left_out` says of each band in the template whether it's an optional notice that isn't placed.
pub data Layout {
  room: Room,
  pages: List<Page>,
  page_digits: Int,
  keeps: List<Keep>,
  left_out: List<Bool>,
}

// A statement with every notice that it could get, measured at one width of page number. So an
// optional notice's figures are among the misfits, even if it's then left out.
data Measures { room: Room, blocks: List<Block>, misfits: List<Misfit> }

pub const most_pages = 999

// The narrowest come first. Each is a number of digits, and the most pages that those can number.
const page_number_widths = [(1, 9), (2, 99), (3, most_pages)]

// `part` fits on no page, with this much room kept for page numbers.
pub data TooTall { part: Part?, page_digits: Int }

// Some of a statement's figures can't be printed whole.
pub data TooNarrow { misfits: List<Misfit> }

// A statement would have over `most_pages`.
pub data TooManyPages {}

// All that's placed, from the first page to the last.
pub spec fn Layout.parts(self) -> [Part] { @blocks().map(block => block.part) }

spec fn Layout.blocks(self) -> [Block] { @pages.flat_map(page => page.blocks) }

pub spec fn Layout.is_of(self, template: Template, statement: Statement) -> Bool {
  lay_out(template, statement) returns laid_out
    and self == laid_out
    and @marks_what_is_left_out(template)
    and @carries_totals_of(statement)
    and @is_printable(template, statement)
    and is_measured(self, template, statement)
}

pub spec fn Layout.marks_what_is_left_out(self, template: Template) -> Bool {
  are_optional(@left_out, template) and every at, band in template.bands {
    if band.kind == :optional_notice { @parts().has(:notice(at)) == not @left_out[at] }
  }
}

// What the claims about printing rely on.
pub spec fn Layout.is_printable(self, template: Template, statement: Statement) -> Bool {
  @parts().flat_map(rows_of) == range_list(0, statement.rows.size)
    and (every i in 1..@pages.size { @pages[i].brought == @pages[i - 1].carried })
    and every page in @pages { is_page_printable(page, template, statement) }
}

pub spec fn is_page_printable(page: Page, template: Template, statement: Statement) -> Bool {
  headings_lead_rows(page.parts()) and every block in page.blocks {
    if block.part is :notice(band) { is_notice_for(band, template, statement) }
  }
}

pub spec fn is_notice_for(band: Int, template: Template, statement: Statement) -> Bool {
  if not (0 <= band < template.bands.size) { return false }
  match template.bands[band].kind {
    :notice | :optional_notice => true
    :overdue_notice => statement.is_overdue
    else => false
  }
}

pub fn lay_out(template: Template, statement: Statement) -> Layout {
  // Every row prints exactly once, and in order.
  claim if succeeds {
    result.parts().flat_map(rows_of) == range_list(0, statement.rows.size)
  }

  // The total carried forward equals the one brought onto the next page.
  claim if succeeds {
    every i in 1..result.pages.size { result.pages[i].brought == result.pages[i - 1].carried }
  }

  // Nobody is shown a wrong total. It starts at the opening balance, each page adds its own rows,
  // and it ends at what the customer owes.
  claim if succeeds { result.pages.first()?.brought == statement.opening }
  claim if succeeds {
    every page in result.pages {
      page.carried == page.brought + page.blocks.sum(block => amount_of(block.part, statement.rows))
    }
  }

  claim if succeeds {
    result.pages[result.pages.size - 1].carried
      == statement.opening + statement.rows.sum(row => row.amount)
  }

  // Every group has a heading, which has its first row straight after it on the same page.
  claim if succeeds {
    every row in 0..statement.rows.size {
      result.parts().has(:heading(row)) == opens_group(statement.rows, row)
    }
  }

  claim if succeeds {
    every page in result.pages { headings_lead_rows(page.parts()) }
  }

  // Every group has a subtotal. Each customer gets just the notices that are meant for them, and
  // only an optional one is ever left out.
  claim if succeeds {
    every row: Int {
      result.parts().has(:subtotal(row))
        == (0 <= row < statement.rows.size and closes_group(statement.rows, row))
    }
  }

  claim if succeeds {
    every band: Int {
      result.parts().has(:notice(band))
        == (is_notice_for(band, template, statement) and not result.left_out[band])
    }
  }

  claim if succeeds { result.marks_what_is_left_out(template) }

  // Nothing is placed twice or out of its order, and the footer comes last.
  claim if succeeds {
    are_in_order(result.parts()) and result.parts().last() == :footer
  }

  // Nobody who has paid on time is told that they're overdue.
  claim if succeeds and not statement.is_overdue {
    every part in result.parts() {
      if band_of(part, template) is some(at) { template.bands.get(at)?.kind != :overdue_notice }
    }
  }

  // Each page ends at the last place that its keeps allow. It only parts one if that keep is
  // waived, or the page has nowhere else to end.
  claim if succeeds { result.breaks_by_its_keeps(template) }

  // An optional notice never adds a sheet, or a break that parts a keep.
  claim if succeeds {
    lay_out_plain(template, statement) returns found
      and result.sheets(template) <= found.0.sheets(template)
      and result.parting_breaks() <= found.0.parting_breaks()
  }

  // Nor does trying one ever get a statement refused.
  claim if fails { lay_out_plain(template, statement) fails _ }

  claim if succeeds { result.carries_totals_of(statement) }
  claim if succeeds { result.is_printable(template, statement) }
  claim if succeeds { is_measured(result, template, statement) }

  // No page number is wider than it was measured.
  claim if succeeds { result.pages.size <= 999 }
  claim if succeeds { digits_in(result.pages.size) <= result.page_digits <= 3 }

  // A run goes on past this failure, and only knows of it afterward by its misfits.
  claim if fails TooNarrow(found) { not found.misfits.is_empty() }

  (plain, measured) = lay_out_plain(template, statement)
  var layout = plain, known = measured
  for band in template.positions_of(:optional_notice) {
    invariant layout.is_sound(template, statement) and are_measures_of(known, template, statement)

    var left_out = copy layout.left_out
    left_out[band] = false
    tried = lay_out_without(left_out, template, statement, edit known) catch _ { continue }
    if tried.is_no_worse_than(layout, template.paper.sides) { layout = tried }
  }

  layout
}

pub spec fn are_optional(left_out: [Bool], template: Template) -> Bool {
  left_out.size == template.bands.size and every at, band in template.bands {
    if left_out[at] { band.kind == :optional_notice }
  }
}

spec fn Layout.breaks_by_its_keeps(self, template: Template) -> Bool {
  are_keeps_of(@keeps, @blocks(), template.paper.kept) and every index, page in @pages {
    end = page.start + page.blocks.size
    fits(@blocks(), @room, index, page)
      and is_fullest(@blocks(), @keeps, @room, index, page.start, end)
      and parts_no_keep_needlessly(@blocks(), @keeps, @room, index, page.start, end)
  }
}

// What's true of every layout, whichever optional notices it has.
spec fn Layout.is_sound(self, template: Template, statement: Statement) -> Bool {
  are_optional(@left_out, template)
    and are_parts_of(@parts(), @left_out, template, statement)
    and @carries_totals_of(statement)
    and @breaks_by_its_keeps(template)
    and @is_printable(template, statement)
    and is_measured(self, template, statement)
    and digits_in(@pages.size) <= @page_digits <= 3
}

pub spec fn Layout.carries_totals_of(self, statement: Statement) -> Bool {
  @pages.first()?.brought == statement.opening
    and @pages[@pages.size - 1].carried == statement.opening + statement.rows.sum(row => row.amount)
    and every page in @pages {
      page.carried == page.brought + page.blocks.sum(block => amount_of(block.part, statement.rows))
    }
}

spec fn are_measures_of(known: [Measures], template: Template, statement: Statement) -> Bool {
  every at, measures in known { measures.is_of(template, statement, at + 1) }
}

spec fn Measures.is_of(self, template: Template, statement: Statement, page_digits: Int) -> Bool {
  is_room_for(@room, template, statement, base_spot(statement, page_digits))
    and are_parts_of(parts_in(@blocks), [], template, statement)
    and are_blocks_of(@blocks, template, statement, page_digits)
}

spec fn Layout.sheets(self, template: Template) -> Int {
  sheets_needed(@pages.size, template.paper.sides)
}

fn Layout.is_no_worse_than(self, other: Layout, sides: Sides) -> Bool {
  sheets_for(0, @pages.size, sides).size <= sheets_for(0, other.pages.size, sides).size
    and @parting_breaks() <= other.parting_breaks()
}

fn Layout.parting_breaks(self) -> Int { @pages.count(page => @parts_keep_after(page)) }

// The layout that has no optional notice, and what was measured for it.
fn lay_out_plain(template: Template, statement: Statement) -> (Layout, List<Measures>) {
  claim if succeeds {
    every band in 0..template.bands.size {
      if template.bands[band].kind == :optional_notice { not result.0.parts().has(:notice(band)) }
    }
  }

  claim if succeeds {
    result.0.is_sound(template, statement) and are_measures_of(result.1, template, statement)
  }

  claim if fails TooNarrow(found) { not found.misfits.is_empty() }

  var known = List<Measures>()
  optional = template.bands.map(band => band.kind == :optional_notice)
  layout = lay_out_without(optional, template, statement, edit known)
  (layout, known)
}

// Measuring is most of the work, so `known` keeps what's been measured, with the narrowest page
// numbers first.
fn lay_out_without(
  left_out: [Bool],
  template: Template,
  statement: Statement,
  edit known: List<Measures>,
) -> Layout {
  proved require are_optional(left_out, template) and are_measures_of(known, template, statement)
  claim are_measures_of(known, template, statement)
  claim if succeeds {
    result.is_sound(template, statement) and result.left_out == left_out
  }

  claim if fails TooNarrow(found) { not found.misfits.is_empty() }

  for (page_digits, most) in page_number_widths {
    if known.size < page_digits { known.push(measures_of(template, statement, known.size + 1)) }
    measures = known[page_digits - 1]
    blocks = measures.blocks.filter(block => not is_left_out(block.part, left_out))
    proof parts_stay(measures.blocks, left_out, template, statement)
    proof blocks_stay(measures.blocks, left_out, template, statement, page_digits)
    layout = onto_pages(blocks, measures.room, left_out, template, statement, page_digits)
    if layout.pages.size > most { continue }
    if not measures.misfits.is_empty() { fail TooNarrow { misfits: measures.misfits } }
    return layout
  }

  fail TooManyPages {}
}

fn onto_pages(
  blocks: [Block],
  room: Room,
  left_out: [Bool],
  template: Template,
  statement: Statement,
  page_digits: Int,
) -> Layout {
  spec base = base_spot(statement, page_digits)
  proved require is_room_for(room, template, statement, base)
  proved require are_parts_of(parts_in(blocks), left_out, template, statement)
  proved require are_blocks_of(blocks, template, statement, page_digits)
  claim if succeeds {
    result.left_out == left_out and result.page_digits == page_digits
  }

  claim if succeeds { are_parts_of(result.parts(), left_out, template, statement) }
  claim if succeeds { result.carries_totals_of(statement) }
  claim if succeeds { result.breaks_by_its_keeps(template) }
  claim if succeeds { result.is_printable(template, statement) }
  claim if succeeds { is_measured(result, template, statement) }

  keeps = keeps_in(blocks, template.paper.kept)
  pages = paginate(blocks, keeps, room, statement.opening) catch NoRoom(no_room) {
    fail TooTall { part: no_room.part, page_digits }
  }

  layout = Layout { room, pages, page_digits, keeps, left_out }
  prove every index, page in layout.pages { is_page_printable(page, template, statement) } by {
    page_is_printable(blocks, room, index, page, left_out, template, statement)
  }

  proof pages_are_measured(layout, blocks, template, statement, base)
  layout
}

proof fn page_is_printable(
  blocks: [Block],
  room: Room,
  index: Int,
  page: Page,
  left_out: [Bool],
  template: Template,
  statement: Statement,
) {
  require are_parts_of(parts_in(blocks), left_out, template, statement)
  require fits(blocks, room, index, page)
  claim is_page_printable(page, template, statement)

  prove every at, block in page.blocks { parts_in(blocks)[page.start + at] == block.part }
}

fn measures_of(template: Template, statement: Statement, page_digits: Int) -> Measures {
  claim result.is_of(template, statement, page_digits)

  var misfits = List<Misfit>()
  parts = parts_of(statement.rows, notices_for(template, statement))
  base = base_spot(statement, page_digits)
  room = room_for(template, statement, base, edit misfits)
  blocks = measure(parts, template, statement, base, edit misfits)
  prove blocks.sum(block => block.amount) == statement.rows.sum(row => row.amount)
  Measures { room, blocks, misfits }
}

pub spec fn digits_in(number: Int) -> Int {
  if number < 10 { 1 } else if number < 100 { 2 } else if number < 1000 { 3 } else { 4 }
}

// The lines that are left empty on the page at `index`.
pub fn Layout.spare_lines(self, index: Int) -> Int {
  blocks = @pages[index].blocks
  carried = if index + 1 < @pages.size { @room.carried } else { 0 }
  repeated = blocks.first()?.repeat_height else 0
  @room.on_page(index) - repeated - blocks.sum(block => block.height) - carried
}

// Whether the break after `page` parts a keep, waived or not.
pub fn Layout.parts_keep_after(self, page: Page) -> Bool {
  @keeps.any(keep => keep.is_parted_at(page.end()))
}

fn notices_for(template: Template, statement: Statement) -> List<Int> {
  claim every band: Int { result.has(band) == is_notice_for(band, template, statement) }
  claim ascends(result)

  var notices = List<Int>()
  for at, band in template.bands {
    if band.kind.is_notice() and (band.kind != :overdue_notice or statement.is_overdue) {
      notices.push(at)
    }
  }

  notices
}

fn room_for(
  template: Template,
  statement: Statement,
  base: Spot,
  edit misfits: List<Misfit>,
) -> Room {
  claim is_room_for(result, template, statement, base)

  lines = template.paper.lines - measure_role(:page_footer, template, statement, base, edit misfits)
  brought = measure_role(:brought, template, statement, base, edit misfits)
  Room {
    first: lines - measure_role(:first_header, template, statement, base, edit misfits),
    later: lines - measure_role(:header, template, statement, base, edit misfits) - brought,
    carried: measure_role(:carried, template, statement, base, edit misfits),
  }
}

fn measure(
  parts: [Part],
  template: Template,
  statement: Statement,
  base: Spot,
  edit misfits: List<Misfit>,
) -> List<Block> {
  proved require rows_follow_headings(parts, statement.rows)
  proved require base == Spot { ..base, page_total: 0, page: 1, pages: 1 }
  claim result.map(block => block.part) == parts
  claim every block in result { block.amount == amount_of(block.part, statement.rows) }
  claim are_measured(result, statement.opening, template, statement, base)
  claim every block in result {
    block.repeat_height == repeated_height(block.part, template, statement, base)
  }

  var blocks = List<Block>(), balance = statement.opening, repeat_height: Size = 0
  for at, part in parts {
    invariant balance == statement.opening + blocks.sum(block => block.amount)
    invariant every row: Int {
      if row >= 0 and row == last_heading(parts[..at]) {
        repeat_height == role_height(:continued, template, statement, Spot { ..base, row })
      }
    }

    amount = amount_of(part, statement.rows)
    balance += amount
    if part is :heading(row) {
      repeat_height =
        measure_role(:continued, template, statement, Spot { ..base, row }, edit misfits)
    }

    spot = base.for_part(part, balance, template)
    blocks.push(Block {
      part,
      amount,
      height: measure_band(band_of(part, template), template, statement, spot, edit misfits),
      repeat_height: if part is :row(_) { repeat_height } else { 0 },
    })
  }

  blocks
}

fn measure_role(
  role: BandKind,
  template: Template,
  statement: Statement,
  spot: Spot,
  edit misfits: List<Misfit>,
) -> Size {
  measure_band(
    template.band_for(role),
    template,
    statement,
    spot.for_role(role, template),
    edit misfits,
  )
}

fn measure_band(
  band: Int?,
  template: Template,
  statement: Statement,
  spot: Spot,
  edit misfits: List<Misfit>,
) -> Size {
  claim result == height_at(band, template, statement, spot)

  height_of(template.bands[band else return 0], template.paper, statement, spot, edit misfits)
}
