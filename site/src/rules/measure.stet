// Measures how many lines each band takes on one statement, before its pages are broken.
import ../template/misfit { Misfit }
import ../template/template { BandKind, Template }
import ../template/typeset { height_of }
import ./body { are_blocks_of, are_parts_of, parts_in }
import ./flow {
  Part, amount_of, band_of, last_heading, notices_for, parts_of, rows_follow_headings,
}
import ./measured { are_measured, height_at, is_room_for, repeated_height, role_height }
import ./pagination { Block, Room }
import ./spots { Spot, base_spot }
import ./statement { Statement }

// A statement with every notice that it could get, measured at one width of page number. So an
// optional notice's figures are among the misfits, even if it's then left out.
pub data Measures { room: Room, blocks: List<Block>, misfits: List<Misfit> }

pub spec fn Measures.is_of(
  self,
  template: Template,
  statement: Statement,
  page_digits: Int,
) -> Bool {
  is_room_for(@room, template, statement, base_spot(statement, page_digits))
    and are_parts_of(parts_in(@blocks), [], template, statement)
    and are_blocks_of(@blocks, template, statement, page_digits)
}

pub spec fn are_measures_of(known: [Measures], template: Template, statement: Statement) -> Bool {
  every at, measures in known { measures.is_of(template, statement, at + 1) }
}

pub fn measures_of(template: Template, statement: Statement, page_digits: Int) -> Measures {
  claim result.is_of(template, statement, page_digits)

  var misfits = List<Misfit>()
  parts = parts_of(statement.rows, notices_for(template, statement))
  base = base_spot(statement, page_digits)
  room = room_for(template, statement, base, edit misfits)
  blocks = measure(parts, template, statement, base, edit misfits)
  prove blocks.sum(block => block.amount) == statement.rows.sum(row => row.amount)
  Measures { room, blocks, misfits }
}

fn room_for(
  template: Template,
  statement: Statement,
  base: Spot,
  edit misfits: List<Misfit>,
) -> Room {
  claim is_room_for(result, template, statement, base)

  lines = template.paper.lines - measure_role(:page_footer, template, statement, base, edit misfits)
  brought = measure_role(:brought, template, statement, base, edit misfits)
  Room {
    first: lines - measure_role(:first_header, template, statement, base, edit misfits),
    later: lines - measure_role(:header, template, statement, base, edit misfits) - brought,
    carried: measure_role(:carried, template, statement, base, edit misfits),
  }
}

fn measure(
  parts: [Part],
  template: Template,
  statement: Statement,
  base: Spot,
  edit misfits: List<Misfit>,
) -> List<Block> {
  proved require rows_follow_headings(parts, statement.rows)
  proved require base == Spot { ..base, page_total: 0, page: 1, pages: 1 }
  claim result.map(block => block.part) == parts
  claim every block in result { block.amount == amount_of(block.part, statement.rows) }
  claim are_measured(result, statement.opening, template, statement, base)
  claim every block in result {
    block.repeat_height == repeated_height(block.part, template, statement, base)
  }

  var blocks = List<Block>(), balance = statement.opening, repeat_height: Size = 0
  for at, part in parts {
    invariant balance == statement.opening + blocks.sum(block => block.amount)
    invariant every row: Int {
      if row >= 0 and row == last_heading(parts[..at]) {
        repeat_height == role_height(:continued, template, statement, Spot { ..base, row })
      }
    }

    amount = amount_of(part, statement.rows)
    balance += amount
    if part is :heading(row) {
      repeat_height =
        measure_role(:continued, template, statement, Spot { ..base, row }, edit misfits)
    }

    spot = base.for_part(part, balance, template)
    blocks.push(Block {
      part,
      amount,
      height: measure_band(band_of(part, template), template, statement, spot, edit misfits),
      repeat_height: if part is :row(_) { repeat_height } else { 0 },
    })
  }

  blocks
}

fn measure_role(
  role: BandKind,
  template: Template,
  statement: Statement,
  spot: Spot,
  edit misfits: List<Misfit>,
) -> Size {
  measure_band(
    template.band_for(role),
    template,
    statement,
    spot.for_role(role, template),
    edit misfits,
  )
}

fn measure_band(
  band: Int?,
  template: Template,
  statement: Statement,
  spot: Spot,
  edit misfits: List<Misfit>,
) -> Size {
  claim result == height_at(band, template, statement, spot)

  height_of(template.bands[band else return 0], template.paper, statement, spot, edit misfits)
}
