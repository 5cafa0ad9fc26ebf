// Says which band to shorten when something fits on no page.
import ../rules/flow { Part, band_of }
import ../rules/page_numbers { TooTall }
import ../rules/spots { Spot, base_spot }
import ../rules/statement { Statement }
import ../template/misfit { Misfit }
import ../template/template { BandKind, Problem, Template }
import ../template/typeset { height_of }

// Several bands share the page that's too full, and this points to the tallest.
pub fn explain(too_tall: TooTall, template: Template, statement: Statement) -> Problem {
  base = Spot { ..base_spot(statement, too_tall.page_digits), row: too_tall.part?.row_at() }
  var misfits = List<Misfit>()
  tallest = bands_on_page(too_tall.part, template).max_by(at => {
    spot = base.for_blame(template.bands[at].kind, template)
    height_of(template.bands[at], template.paper, statement, spot, edit misfits)
  })

  band = template.bands[tallest else panic("a page with no bands has room")]
  Problem {
    line: band.first_line,
    message: "{what_is_wrong(band.kind)}. Shorten it, or give the page more lines.",
  }
}

// The positions of the bands on a later page that starts with `part`, or on an empty first page.
fn bands_on_page(part: Part?, template: Template) -> List<Int> {
  others: List<BandKind> = match part {
    none => [:first_header, :carried, :page_footer]
    some(:heading(_)) => [:row, :header, :brought, :carried, :page_footer]
    some(:row(_)) => [:continued, :header, :brought, :carried, :page_footer]
    some(:subtotal(_) | :notice(_)) => [:header, :brought, :carried, :page_footer]
    some(:footer) => [:header, :brought, :page_footer]
  }

  var bands = others.filter_map(kind => template.band_for(kind))
  if part is some(opener) and band_of(opener, template) is some(own) { bands.insert(0, own) }
  bands
}

fn what_is_wrong(kind: BandKind) -> Text {
  match kind {
    :first_header | :header | :brought | :carried | :page_footer =>
      "What frames the page leaves no room for anything else"
    :group | :continued =>
      "This [{kind.label}] band, with its first row, doesn't fit under a page's header"
    else => "This [{kind.label}] band doesn't fit under a page's header"
  }
}
