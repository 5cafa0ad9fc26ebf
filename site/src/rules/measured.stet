// Says, for the proofs, what it is for a layout to have been measured with a template.
import ../template/template { Template }
import ../template/typeset { Spot, measured_height }
import ./flow { Part, group_start }
import ./layout { Layout, band_of, frame_spot }
import ./money { Money }
import ./pagination { Block, Page, Room, fits }
import ./statement { Statement }

// Each height in the layout is that of the band that will be printed there, and they fit.
pub spec fn is_measured(layout: Layout, template: Template, statement: Statement) -> Bool {
  opaque
  frame = frame_spot(statement, statement.opening, layout.page_digits)
  is_room_for(layout.room, template, statement, frame) and every index, page in layout.pages {
    repeated = page.blocks.first()?.repeat_height else 0
    carried = if index + 1 < layout.pages.size { layout.room.carried } else { 0 }
    is_page_measured(page, template, statement, frame)
      and repeated
        == (if index == 0 {
          0
        } else {
          repeated_height(page.parts().first() else :footer, template, statement, frame)
        })
      and repeated + page.blocks.sum(block => block.height) + carried <= layout.room.on_page(index)
  }
}

pub spec fn is_page_measured(
  page: Page,
  template: Template,
  statement: Statement,
  frame: Spot,
) -> Bool {
  are_measured(page.blocks, page.brought, template, statement, frame)
}

// `frame` has the room that's kept for the page's total and numbers.
pub spec fn are_measured(
  blocks: [Block],
  brought: Money,
  template: Template,
  statement: Statement,
  frame: Spot,
) -> Bool {
  every at, block in blocks {
    every balance: Money {
      if balance == brought + blocks[..at + 1].sum(it => it.amount) {
        block.height == height_at(band_of(block.part, template), template, statement, Spot {
          balance,
          row: block.part.row_at(),
          page_total_width: frame.page_total_width,
          page_digits: frame.page_digits,
        })
      }
    }
  }
}

pub spec fn is_room_for(room: Room, template: Template, statement: Statement, frame: Spot) -> Bool {
  lines =
    template.paper.lines - height_at(template.band_for(:page_footer), template, statement, frame)
  first_spot = Spot { ..frame, is_first_header: true }
  header = height_at(template.band_for(:header), template, statement, frame)
  room.first == lines - height_at(template.band_for(:first_header), template, statement, first_spot)
    and room.later
      == lines - header - height_at(template.band_for(:brought), template, statement, frame)
    and room.carried == height_at(template.band_for(:carried), template, statement, frame)
}

// The height of the heading that's repeated over `part`, if that comes first on a page.
pub spec fn repeated_height(
  part: Part,
  template: Template,
  statement: Statement,
  frame: Spot,
) -> Int {
  :row(row) = part else return 0
  spot = Spot { ..frame, row: group_start(statement.rows, row) }
  height_at(template.band_for(:continued), template, statement, spot)
}

pub spec fn height_at(band: Int?, template: Template, statement: Statement, spot: Spot) -> Int {
  opaque
  found = template.bands.get(band else -1) else return 0
  measured_height(found.lines, template.paper, statement, spot.in_band(found))
}

spec fn is_frame_of(frame: Spot, layout: Layout, statement: Statement) -> Bool {
  frame == frame_spot(statement, statement.opening, layout.page_digits)
}

// Measured blocks that have been broken into pages make a measured layout.
pub proof fn pages_are_measured(
  layout: Layout,
  blocks: [Block],
  template: Template,
  statement: Statement,
  frame: Spot,
) {
  require is_frame_of(frame, layout, statement)
  require is_room_for(layout.room, template, statement, frame)
  require are_measured(blocks, statement.opening, template, statement, frame)
  require every block in blocks {
    block.repeat_height == repeated_height(block.part, template, statement, frame)
  }

  require blocks.size > 0 and blocks[0].repeat_height == 0
  require layout.pages.size > 0 and layout.pages[0].start == 0
  require every index, page in layout.pages {
    fits(blocks, layout.room, index, page)
      and (page.start + page.blocks.size < blocks.size) == (index + 1 < layout.pages.size)
      and page.brought == statement.opening + blocks[..page.start].sum(block => block.amount)
  }

  claim is_measured(layout, template, statement)

  prove every page in layout.pages { is_page_measured(page, template, statement, frame) } by {
    slice_is_measured(blocks, page, template, statement, frame)
  }
}

proof fn slice_is_measured(
  blocks: [Block],
  page: Page,
  template: Template,
  statement: Statement,
  frame: Spot,
) {
  require are_measured(blocks, statement.opening, template, statement, frame)
  require page.start + page.blocks.size <= blocks.size
    and page.blocks == blocks[page.start..page.start + page.blocks.size]
  require page.brought == statement.opening + blocks[..page.start].sum(block => block.amount)
  claim is_page_measured(page, template, statement, frame)

  prove every at in 0..page.blocks.size {
    page.brought + page.blocks[..at + 1].sum(it => it.amount)
      == statement.opening + blocks[..page.start + at + 1].sum(it => it.amount)
  }
}
