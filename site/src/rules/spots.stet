// Where a band is printed, and the room that it keeps there.
//
// Bands are measured before the pages are broken, but some values depend on the breaks. So a band
// keeps room for the widest that each of those could be, and then no break can change its height.
// Every band does that for a page's total and for the page numbers. For the balance it depends on
// the band, and `balance_room` says how.
import ../template/template { BandKind, Template }
import ./flow { Part }
import ./money { Money, pounds }
import ./statement { Statement }

// The room for a band's {balance}:
// - `exact` is just what the balance takes.
// - `widest` is what the statement's widest balance takes. The figure needs all of it on one line.
// - `spare` is as much, but the figure needs only its own part, and the rest may wrap after it.
pub type BalanceRoom = exact | widest | spare

// `role` is what the band is printed as, which isn't its own kind if it's standing in for another.
fn balance_room(role: BandKind, template: Template) -> BalanceRoom {
  match role {
    // These have their place among the rows, so their balance is the same wherever pages break.
    :group | :row | :subtotal | :notice | :overdue_notice | :optional_notice | :footer => :exact

    // These show the balance at a break, which could be any that the statement has.
    :header | :brought | :continued | :carried | :page_footer => :widest

    // This only ever shows the opening balance.
    :first_header if template.bands.any(band => band.kind == :first_header) => :exact

    // A [header] that stands in for it keeps its usual room, but also shows the opening balance.
    :first_header => :spare
  }
}

// What a band's fields are filled in from. `widest_balance`, `page_total_width` and `page_digits`
// count characters, and are the same all through a statement.
pub data Spot {
  balance: Money,
  balance_room: BalanceRoom = :exact,
  widest_balance: Int = 0,
  row: Int? = none,
  page_total: Money = 0,
  page_total_width: Int = 0,
  page: Int = 1,
  pages: Int = 1,
  page_digits: Int = 1,
}

// The spot that each band's own is made from.
pub fn base_spot(statement: Statement, page_digits: Int) -> Spot {
  Spot {
    balance: statement.opening,
    widest_balance: widest(statement.balance_range()),
    page_total_width: widest(statement.page_total_range()),
    page_digits,
  }
}

// The characters that it takes to write any sum in `range`.
pub fn widest(range: (Money, Money)) -> Int {
  max(pounds(range.0).char_count(), pounds(range.1).char_count())
}

pub fn Spot.for_role(self, role: BandKind, template: Template) -> Spot {
  Spot { ..self, balance_room: balance_room(role, template) }
}

// `balance` is the running total once the part is printed.
pub fn Spot.for_part(self, part: Part, balance: Money, template: Template) -> Spot {
  Spot { ..self, balance, balance_room: balance_room(part.role(), template), row: part.row_at() }
}

// For comparing the bands on a page that's too full. No balance is known there, so each keeps the
// room that a [header] does, unless it's the [first header].
pub fn Spot.for_blame(self, kind: BandKind, template: Template) -> Spot {
  @for_role(if kind == :first_header { kind } else { :header }, template)
}

pub fn Spot.own_row(self) -> Int {
  @row else panic("the parser keeps the fields of rows and groups out of other bands")
}
