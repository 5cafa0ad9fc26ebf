// Lays a statement out without its optional notices, and then adds each one that's free.
import ../template/template { Template }
import ./laid_out { Layout }
import ./layout_rules { keeps_every_rule }
import ./measure { Measures, are_measures_of }
import ./page_numbers { TooNarrow, lay_out_without }
import ./sheets { Sides, sheets_for, sheets_needed }
import ./statement { Statement }

// The layout that has no optional notice, and what was measured for it.
pub fn lay_out_plain(template: Template, statement: Statement) -> (Layout, List<Measures>) {
  claim if succeeds {
    every band in 0..template.bands.size {
      if template.bands[band].kind == :optional_notice { not result.0.parts().has(:notice(band)) }
    }
  }

  claim if succeeds {
    keeps_every_rule(result.0, template, statement)
      and are_measures_of(result.1, template, statement)
  }

  claim if fails TooNarrow(found) { not found.misfits.is_empty() }

  var known = List<Measures>()
  optional = template.bands.map(band => band.kind == :optional_notice)
  layout = lay_out_without(optional, template, statement, edit known)
  (layout, known)
}

// Each notice is tried in the template's order, along with those already taken.
pub fn add_free_notices(
  take plain: Layout,
  take measured: List<Measures>,
  template: Template,
  statement: Statement,
) -> Layout {
  proved require keeps_every_rule(plain, template, statement)
    and are_measures_of(measured, template, statement)
  spec sides = template.paper.sides
  claim keeps_every_rule(result, template, statement)
  claim sheets_needed(result.pages.size, sides) <= sheets_needed(plain.pages.size, sides)
  claim result.parting_breaks() <= plain.parting_breaks()

  var layout = plain, known = measured
  for band in template.positions_of(:optional_notice) {
    invariant keeps_every_rule(layout, template, statement)
      and are_measures_of(known, template, statement)

    var left_out = copy layout.left_out
    left_out[band] = false
    tried = lay_out_without(left_out, template, statement, edit known) catch _ { continue }
    if is_no_worse(tried, layout, template.paper.sides) { layout = tried }
  }

  layout
}

fn is_no_worse(tried: Layout, before: Layout, sides: Sides) -> Bool {
  sheets_for(0, tried.pages.size, sides).size <= sheets_for(0, before.pages.size, sides).size
    and tried.parting_breaks() <= before.parting_breaks()
}
