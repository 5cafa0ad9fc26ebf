// Turns a layout into the lines that are printed on each page.
import ../template/template { BandName, Template }
import ../template/typeset { PrintedLine, Spot }
import ./layout { Layout, band_of, frame_spot }
import ./pagination { Page }
import ./statement { Statement }

pub data PrintedBand { name: BandName, lines: List<PrintedLine> }

pub data PrintedPage { bands: List<PrintedBand>, spare_lines: Int }

// `band` is none if the template has no band for this place.
data Placed { band: Int?, spot: Spot }

pub fn print_pages(template: Template, statement: Statement, layout: Layout) -> List<PrintedPage> {
  count = layout.pages.size
  List.filled_by(count, index => {
    page = layout.pages[index]
    top = Spot { ..frame_spot(statement, page.brought), page: index + 1, pages: count }
    placed =
      above_body(page, template, top) + body(page, template, top) + below_body(page, template, top)
    PrintedPage {
      bands: placed.filter_map(it => print_band(it, template, statement)),
      spare_lines: layout.spare_lines(index),
    }
  })
}

fn above_body(page: Page, template: Template, spot: Spot) -> List<Placed> {
  if spot.page == 1 {
    first_spot = Spot { ..spot, is_first_header: true }
    return [Placed { band: template.band_for(:first_header), spot: first_spot }]
  }

  var placed: List<Placed> = [
    Placed { band: template.band_for(:header), spot },
    Placed { band: template.band_for(:brought), spot },
  ]
  if page.blocks.first()?.part is some(:row(row)) {
    placed.push(Placed { band: template.band_for(:continued), spot: Spot { ..spot, row } })
  }

  placed
}

fn body(page: Page, template: Template, top: Spot) -> List<Placed> {
  var placed = List<Placed>(), balance = page.brought
  for block in page.blocks {
    balance += block.amount
    spot = Spot { balance, row: block.part.row_at(), page: top.page, pages: top.pages }
    placed.push(Placed { band: band_of(block.part, template), spot })
  }

  placed
}

fn below_body(page: Page, template: Template, top: Spot) -> List<Placed> {
  spot = Spot { ..top, balance: page.carried }
  foot = Placed { band: template.band_for(:page_footer), spot }
  if spot.page == spot.pages { return [foot] }
  [Placed { band: template.band_for(:carried), spot }, foot]
}

fn print_band(placed: Placed, template: Template, statement: Statement) -> PrintedBand? {
  at = try placed.band
  lines = typeset.typeset(template.bands[at], template.paper, statement, placed.spot)
  if lines.is_empty() { return none }
  PrintedBand { name: template.name_of(at), lines }
}
