// Turns a layout into the lines that are printed on each page.
import ../template/template { BandKind, BandName, Template }
import ../template/typeset { PrintedLine }
import ./flow { band_of, group_start, headings_lead_rows, is_notice_for, rows_of }
import ./laid_out { Layout }
import ./layout { lay_out }
import ./layout_rules { adds_up, carries_over_breaks }
import ./measured { height_at, is_measured, is_page_measured, repeated_height, role_height }
import ./money { Money }
import ./page_totals { pages_add_their_rows, sum_of }
import ./pagination { Page }
import ./spots { Spot, base_spot, widest }
import ./statement { Statement }

// `position` is its place in the template. `spot` has the row, the balance, and the page's total
// and number that its fields were filled in from.
pub data PrintedBand { name: BandName, position: Int, spot: Spot, lines: List<PrintedLine> }

pub data PrintedPage { bands: List<PrintedBand>, spare_lines: Int }

// What the claims about printed rows and totals assume of a layout.
spec fn can_print(layout: Layout, template: Template, statement: Statement) -> Bool {
  layout.parts().flat_map(rows_of) == range_list(0, statement.rows.size)
    and carries_over_breaks(layout)
    and every page in layout.pages { can_print_page(page, template, statement) }
}

spec fn can_print_page(page: Page, template: Template, statement: Statement) -> Bool {
  headings_lead_rows(page.parts()) and every block in page.blocks {
    if block.part is :notice(band) { is_notice_for(band, template, statement) }
  }
}

// Every layout meets all that the claims of `print_pages` assume of one.
pub proof fn every_layout_can_be_printed(template: Template, statement: Statement) {
  claim if lay_out(template, statement) returns layout {
    can_print(layout, template, statement)
      and adds_up(layout, statement)
      and is_measured(layout, template, statement)
  }
}

pub fn print_pages(template: Template, statement: Statement, layout: Layout) -> List<PrintedPage> {
  spec is_printable = template.prints_its_sums() and can_print(layout, template, statement)
  claim result.size == layout.pages.size

  // Every row prints exactly once and in order, on the page that it was given.
  claim if is_printable {
    result.flat_map(page => rows_in(page.bands)) == range_list(0, statement.rows.size)
  }

  claim if is_printable {
    every i, page in result {
      rows_in(page.bands) == layout.pages[i].parts().flat_map(rows_of)
    }
  }

  // Each break has one total on either side of it, and they're the same.
  claim if is_printable {
    every i in 1..result.size {
      balances_in(result[i - 1].bands, :carried) == [layout.pages[i].brought]
        and balances_in(result[i].bands, :brought) == [layout.pages[i].brought]
    }
  }

  // Every band is given the sum of the rows that are printed on its page.
  spec has_true_totals = is_printable and adds_up(layout, statement)
  claim if has_true_totals {
    every page in result {
      every band in page.bands {
        band.spot.page_total == sum_of(rows_in(page.bands), statement)
      }
    }
  }

  // A bookkeeper who checks one page at a time never finds a penny out.
  spec closing = statement.opening + statement.rows.sum(row => row.amount)
  claim if has_true_totals {
    every i, page in result {
      from = if i == 0 { [statement.opening] } else { balances_in(page.bands, :brought) }
      to = if i + 1 == result.size { [closing] } else { balances_in(page.bands, :carried) }
      from.size == 1 and every band in page.bands { to == [from[0] + band.spot.page_total] }
    }
  }

  // A page's total is within the range that room was kept for.
  claim if has_true_totals and statement.page_total_range() returns range {
    every page in result {
      every band in page.bands {
        range.0 <= band.spot.page_total <= range.1 and band.spot.page_total_width == widest(range)
      }
    }
  }

  // A heading is never the last of its group on a page, even one that's repeated.
  claim if is_printable {
    every page in result { headings_have_rows(page.bands) }
  }

  claim every page in result {
    every band in page.bands { band.is_set_from(template, statement) }
  }

  // Every band is given the number of the page that it's on, the number of pages, and the room that
  // they were measured with.
  claim every i, page in result {
    are_numbered(page.bands, i + 1, layout.pages.size, layout.page_digits)
  }

  // No page overflows, and its spare lines are just those that its bands leave.
  claim if is_measured(layout, template, statement) {
    every page in result {
      page.spare_lines >= 0
        and planned_height(page.bands, template, statement) + page.spare_lines
          == template.paper.lines
    }
  }

  var pages = List<PrintedPage>()
  for index, page in layout.pages {
    invariant pages.size == index
    invariant every i, it in pages {
      total = layout.pages[i].carried - layout.pages[i].brought
      are_totalled(it.bands, total, widest(statement.page_total_range()))
    }

    invariant if is_printable {
      every i, it in pages { shows(it.bands, layout.pages[i], i, layout.pages.size) }
    }

    invariant if is_printable {
      pages.flat_map(it => rows_in(it.bands))
        == layout.pages[..index]
          .flat_map(it => it.blocks)
          .map(block => block.part)
          .flat_map(rows_of)
    }

    pages.push(print_page(template, statement, layout, index))
  }

  proof if has_true_totals { pages_add_their_rows(layout, statement) }
  pages
}

fn print_page(template: Template, statement: Statement, layout: Layout, index: Int) -> PrintedPage {
  require 0 <= index < layout.pages.size
  claim if template.prints_its_sums() and can_print_page(layout.pages[index], template, statement) {
    shows(result.bands, layout.pages[index], index, layout.pages.size)
  }

  claim if is_measured(layout, template, statement) {
    result.spare_lines >= 0
      and planned_height(result.bands, template, statement) + result.spare_lines
        == template.paper.lines
  }

  claim every band in result.bands { band.is_set_from(template, statement) }
  claim are_numbered(result.bands, index + 1, layout.pages.size, layout.page_digits)
  claim are_totalled(
    result.bands,
    layout.pages[index].carried - layout.pages[index].brought,
    widest(statement.page_total_range()),
  )

  page = layout.pages[index]
  top = Spot {
    ..base_spot(statement, layout.page_digits),
    balance: page.brought,
    page_total: page.total(),
    page: index + 1,
    pages: layout.pages.size,
  }

  bands = above_body(page, template, statement, top)
    + body(page, template, statement, top)
    + below_body(page, template, statement, top)
  PrintedPage { bands, spare_lines: layout.spare_lines(index) }
}

fn above_body(
  page: Page,
  template: Template,
  statement: Statement,
  top: Spot,
) -> List<PrintedBand> {
  proved require top.row is none
  claim are_numbered(result, top.page, top.pages, top.page_digits)
  claim are_totalled(result, top.page_total, top.page_total_width)
  claim rows_in(result) == [] and balances_in(result, :carried) == []
  claim if template.prints_its_sums() {
    balances_in(result, :brought) == if top.page == 1 { [] } else { [top.balance] }
  }

  claim every at, band in result {
    if band.is_heading() {
      at + 1 == result.size and page.parts().first() is some(:row(row)) and band.spot.row == row
    }
  }

  claim every band in result { band.is_set_from(template, statement) }
  spec base = before_breaks(top, statement)
  claim planned_height(result, template, statement)
    == if top.page == 1 {
      role_height(:first_header, template, statement, base)
    } else {
      role_height(:header, template, statement, base)
        + role_height(:brought, template, statement, base)
        + repeated_height(page.parts().first() else :footer, template, statement, base)
    }

  if top.page == 1 {
    return print_role(:first_header, template, statement, Spot {
      ..top,
      balance: statement.opening,
    })
  }

  bands =
    print_role(:header, template, statement, top) + print_role(:brought, template, statement, top)
  some(:row(row)) = page.blocks.first()?.part else return bands
  bands + print_role(:continued, template, statement, Spot { ..top, row })
}

fn body(page: Page, template: Template, statement: Statement, top: Spot) -> List<PrintedBand> {
  spec is_page_printable = template.prints_its_sums() and can_print_page(page, template, statement)
  claim if is_page_printable {
    rows_in(result) == page.parts().flat_map(rows_of) and headings_have_rows(result)
  }

  claim if is_page_printable {
    balances_in(result, :brought) == [] and balances_in(result, :carried) == []
  }

  claim if is_page_printable and page.parts().first() is some(:row(row)) {
    result.size > 0 and result[0].is_row(row)
  }

  claim every band in result { band.is_set_from(template, statement) }
  claim are_numbered(result, top.page, top.pages, top.page_digits)
  claim are_totalled(result, top.page_total, top.page_total_width)
  claim if is_page_measured(page, template, statement, top) {
    planned_height(result, template, statement) == page.blocks.sum(block => block.height)
  }

  var bands = List<PrintedBand>(), balance = page.brought
  for at, block in page.blocks {
    invariant if is_page_printable { rows_in(bands) == page.parts()[..at].flat_map(rows_of) }
    invariant if is_page_printable {
      balances_in(bands, :brought) == [] and balances_in(bands, :carried) == []
    }

    invariant balance == page.brought + page.blocks[..at].sum(it => it.amount)
    invariant if is_page_measured(page, template, statement, top) {
      planned_height(bands, template, statement) == page.blocks[..at].sum(it => it.height)
    }

    invariant if at == 0 { bands.size == 0 }
    invariant if is_page_printable and at > 0 and page.parts()[0] is :row(row) {
      bands.size > 0 and bands[0].is_row(row)
    }

    invariant if is_page_printable {
      every i, band in bands {
        if band.is_heading() {
          band.spot.row is some(row)
            and if i + 1 < bands.size {
              bands[i + 1].is_row(row)
            } else {
              page.parts().get(at) == :row(row)
            }
        }
      }
    }

    balance += block.amount
    spot = top.for_part(block.part, balance, template)
    bands += print_band(band_of(block.part, template), template, statement, spot)
  }

  bands
}

fn below_body(
  page: Page,
  template: Template,
  statement: Statement,
  top: Spot,
) -> List<PrintedBand> {
  claim are_numbered(result, top.page, top.pages, top.page_digits)
  claim are_totalled(result, top.page_total, top.page_total_width)
  claim rows_in(result) == [] and balances_in(result, :brought) == []
  claim if template.prints_its_sums() {
    balances_in(result, :carried) == if top.page == top.pages { [] } else { [page.carried] }
  }

  claim every band in result {
    band.is_set_from(template, statement) and not band.is_heading()
  }

  spec base = before_breaks(top, statement)
  claim planned_height(result, template, statement)
    == role_height(:page_footer, template, statement, base)
      + if top.page == top.pages { 0 } else { role_height(:carried, template, statement, base) }

  spot = Spot { ..top, balance: page.carried }
  foot = print_role(:page_footer, template, statement, spot)
  if spot.page == spot.pages { return foot }
  print_role(:carried, template, statement, spot) + foot
}

fn print_role(
  role: BandKind,
  template: Template,
  statement: Statement,
  spot: Spot,
) -> List<PrintedBand> {
  print_band(template.band_for(role), template, statement, spot.for_role(role, template))
}

// This is empty if the template has no such band, or the band has no lines.
fn print_band(
  band: Int?,
  template: Template,
  statement: Statement,
  spot: Spot,
) -> List<PrintedBand> {
  claim if band is some(at) { 0 <= at < template.bands.size }
  claim if band is some(at) and template.bands[at].lines.size > 0 {
    result.size == 1
      and result[0].name.kind == template.bands[at].kind
      and result[0].spot == spot
      and result[0].is_set_from(template, statement)
  } else {
    result.size == 0
  }

  claim planned_height(result, template, statement)
    == height_at(band, template, statement, as_measured(spot, statement))

  at = band else return []
  lines = typeset.typeset(template.bands[at], template.paper, statement, spot)
  if lines.is_empty() { return [] }
  [PrintedBand { name: template.name_of(at), position: at, spot, lines }]
}

// Its lines are those of its band in the template, filled in from its spot.
spec fn PrintedBand.is_set_from(self, template: Template, statement: Statement) -> Bool {
  opaque
  template.bands.get(@position) is some(band)
    and band.kind == @name.kind
    and @lines == typeset.typeset(band, template.paper, statement, @spot)
}

// The lines that these bands would fill with the page numbers, page totals and carried totals that
// they were measured with. That those make no difference is only tested.
spec fn planned_height(bands: [PrintedBand], template: Template, statement: Statement) -> Int {
  bands.sum(
    band => height_at(band.position, template, statement, as_measured(band.spot, statement))
  )
}

// A band whose room is exact was measured with its own balance and row.
spec fn as_measured(spot: Spot, statement: Statement) -> Spot {
  if spot.balance_room != :exact { return before_breaks(spot, statement) }
  Spot { ..spot, page_total: 0, page: 1, pages: 1 }
}

// `spot` without all that depends on where the pages break.
spec fn before_breaks(spot: Spot, statement: Statement) -> Spot {
  row: Int? = if spot.row is some(row) { group_start(statement.rows, row) } else { none }
  Spot { ..spot, balance: statement.opening, row, page_total: 0, page: 1, pages: 1 }
}

spec fn PrintedBand.is_heading(self) -> Bool { @name.kind is :group | :continued }

spec fn PrintedBand.is_row(self, row: Int) -> Bool {
  @name.kind == :row and @spot.row is some(own) and own == row
}

spec fn are_numbered(bands: [PrintedBand], page: Int, pages: Int, digits: Int) -> Bool {
  every band in bands {
    band.spot.page == page and band.spot.pages == pages and band.spot.page_digits == digits
  }
}

spec fn are_totalled(bands: [PrintedBand], total: Money, width: Int) -> Bool {
  every band in bands {
    band.spot.page_total == total and band.spot.page_total_width == width
  }
}

spec fn rows_in(bands: [PrintedBand]) -> [Int] {
  bands.flat_map(band => if band.name.kind == :row { [band.spot.row else -1] } else { [] })
}

spec fn balances_in(bands: [PrintedBand], kind: BandKind) -> [Money] {
  bands.flat_map(band => if band.name.kind == kind { [band.spot.balance] } else { [] })
}

// Each heading has the row that it was filled in from straight under it.
spec fn headings_have_rows(bands: [PrintedBand]) -> Bool {
  every at, band in bands {
    if band.is_heading() {
      at + 1 < bands.size and band.spot.row is some(row) and bands[at + 1].is_row(row)
    }
  }
}

// Whether `bands` show the rows and totals of the page at `index`, of `count`.
spec fn shows(bands: [PrintedBand], page: Page, index: Int, count: Int) -> Bool {
  rows_in(bands) == page.parts().flat_map(rows_of)
    and balances_in(bands, :brought) == (if index == 0 { [] } else { [page.brought] })
    and balances_in(bands, :carried) == (if index + 1 == count { [] } else { [page.carried] })
    and headings_have_rows(bands)
}
