// Says, for the proofs, what it is for a layout to have been measured with a template.
import ../template/template { BandKind, Template }
import ../template/typeset { measured_height }
import ./flow { Part, band_of, group_start }
import ./laid_out { Layout }
import ./money { Money }
import ./pagination { Block, Page, Room, fits }
import ./spots { Spot, base_spot }
import ./statement { Statement }

// Each height in the layout is that of the band that will be printed there, and they fit.
pub spec fn is_measured(layout: Layout, template: Template, statement: Statement) -> Bool {
  opaque
  base = base_spot(statement, layout.page_digits)
  is_room_for(layout.room, template, statement, base) and every index, page in layout.pages {
    repeated = page.blocks.first()?.repeat_height else 0
    carried = if index + 1 < layout.pages.size { layout.room.carried } else { 0 }
    is_page_measured(page, template, statement, base)
      and repeated
        == (if index == 0 {
          0
        } else {
          repeated_height(page.parts().first() else :footer, template, statement, base)
        })
      and repeated + page.blocks.sum(block => block.height) + carried <= layout.room.on_page(index)
  }
}

pub spec fn is_page_measured(
  page: Page,
  template: Template,
  statement: Statement,
  base: Spot,
) -> Bool {
  are_measured(page.blocks, page.brought, template, statement, base)
}

// `base` has the room that's kept for the page's total and numbers.
pub spec fn are_measured(
  blocks: [Block],
  brought: Money,
  template: Template,
  statement: Statement,
  base: Spot,
) -> Bool {
  every at, block in blocks {
    every balance: Money {
      if balance == brought + blocks[..at + 1].sum(it => it.amount) {
        block.height == height_at(band_of(block.part, template), template, statement, Spot {
          balance,
          widest_balance: base.widest_balance,
          row: block.part.row_at(),
          page_total_width: base.page_total_width,
          page_digits: base.page_digits,
        })
      }
    }
  }
}

pub spec fn is_room_for(room: Room, template: Template, statement: Statement, base: Spot) -> Bool {
  lines = template.paper.lines - role_height(:page_footer, template, statement, base)
  header = role_height(:header, template, statement, base)
  room.first == lines - role_height(:first_header, template, statement, base)
    and room.later == lines - header - role_height(:brought, template, statement, base)
    and room.carried == role_height(:carried, template, statement, base)
}

// The height of the heading that's repeated over `part`, if that comes first on a page.
pub spec fn repeated_height(
  part: Part,
  template: Template,
  statement: Statement,
  base: Spot,
) -> Int {
  :row(row) = part else return 0
  spot = Spot { ..base, row: group_start(statement.rows, row) }
  role_height(:continued, template, statement, spot)
}

// The height of the band that's printed as `role`, with the room that it keeps there.
pub spec fn role_height(
  role: BandKind,
  template: Template,
  statement: Statement,
  spot: Spot,
) -> Int {
  height_at(template.band_for(role), template, statement, spot.for_role(role, template))
}

pub spec fn height_at(band: Int?, template: Template, statement: Statement, spot: Spot) -> Int {
  opaque
  found = template.bands.get(band else -1) else return 0
  measured_height(found.lines, template.paper, statement, spot)
}

// Measured blocks that have been broken into pages make a measured layout.
pub proof fn pages_are_measured(
  layout: Layout,
  blocks: [Block],
  template: Template,
  statement: Statement,
  base: Spot,
) {
  require base == base_spot(statement, layout.page_digits)
  require is_room_for(layout.room, template, statement, base)
  require are_measured(blocks, statement.opening, template, statement, base)
  require every block in blocks {
    block.repeat_height == repeated_height(block.part, template, statement, base)
  }

  require blocks.size > 0 and blocks[0].repeat_height == 0
  require layout.pages.size > 0 and layout.pages[0].start == 0
  require every index, page in layout.pages {
    fits(blocks, layout.room, index, page)
      and (page.start + page.blocks.size < blocks.size) == (index + 1 < layout.pages.size)
      and page.brought == statement.opening + blocks[..page.start].sum(block => block.amount)
  }

  claim is_measured(layout, template, statement)

  prove every page in layout.pages { is_page_measured(page, template, statement, base) } by {
    slice_is_measured(blocks, page, template, statement, base)
  }
}

proof fn slice_is_measured(
  blocks: [Block],
  page: Page,
  template: Template,
  statement: Statement,
  base: Spot,
) {
  require are_measured(blocks, statement.opening, template, statement, base)
  require page.start + page.blocks.size <= blocks.size
    and page.blocks == blocks[page.start..page.start + page.blocks.size]
  require page.brought == statement.opening + blocks[..page.start].sum(block => block.amount)
  claim is_page_measured(page, template, statement, base)

  prove every at in 0..page.blocks.size {
    page.brought + page.blocks[..at + 1].sum(it => it.amount)
      == statement.opening + blocks[..page.start + at + 1].sum(it => it.amount)
  }
}
