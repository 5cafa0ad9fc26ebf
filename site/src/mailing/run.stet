// A trial run, in which some samples are laid out with one template and put onto sheets.
import ../rules/laid_out { Layout }
import ../rules/layout { lay_out }
import ../rules/page_numbers { TooManyPages, TooNarrow, TooTall, most_pages }
import ../rules/sheets { Sheet, Sides, print_run, sheets_for, sheets_needed, sheets_of }
import ../rules/statement { Statement }
import ../template/misfit { Misfit, worst_on_each_line }
import ../template/template { Problem, Template }
import ./too_tall { explain }

pub data Outcome { layout: Layout, sheets: List<Sheet> }

pub data Run { template: Template, outcomes: List<Outcome> }

// There's an outcome for each sample, in the same order, with that sample's own pages and sheets.
pub spec fn Run.is_of(self, samples: [Statement]) -> Bool {
  @outcomes.size == samples.size and every at, outcome in @outcomes {
    is_layout_of(outcome.layout, @template, samples[at])
      and outcome.sheets == sheets_for(at, outcome.layout.pages.size, @template.paper.sides)
      and outcome.sheets.size == sheets_needed(outcome.layout.pages.size, @template.paper.sides)
  }
}

// A count reads from `left_out` which optional notices are placed.
spec fn is_layout_of(layout: Layout, template: Template, statement: Statement) -> Bool {
  lay_out(template, statement) returns own
    and layout == own
    and layout.left_out.size == template.bands.size
    and every at, band in template.bands {
      if band.kind == :optional_notice {
        layout.parts().has(:notice(at)) == not layout.left_out[at]
      }
    }
}

// A statement is too long if a band fits on no page, or if it has too many pages.
pub type Refusal = too_long(Problem) | too_narrow(List<Misfit>)

pub fn Refusal.problems(self) -> List<Problem> {
  claim result.is_empty() == not @has_reason()

  match self {
    :too_long(problem) => [problem]
    :too_narrow(misfits) => misfits.sorted_by(it => it.line).map(it => it.problem())
  }
}

pub spec fn Refusal.has_reason(self) -> Bool {
  if self is :too_narrow(misfits) { not misfits.is_empty() } else { true }
}

const too_many_pages = Problem {
  line: none,
  message: "A statement would have more than {most_pages} pages. Shorten the template, or lengthen the page.",
}

// A band that fits on no page ends the run. A figure that doesn't fit lets it go on, since a later
// sample may have a wider one, or one on another line.
pub fn run_samples(template: Template, samples: [Statement]) -> Run {
  claim if succeeds { result.template == template and result.is_of(samples) }

  // A template is only refused if some sample can't be laid out with it.
  claim if fails {
    any sample in samples { lay_out(template, sample) fails _ }
  }

  claim if fails Refusal(refusal) { refusal.has_reason() }

  var layouts = List<Layout>(), misfits = List<Misfit>()
  for at, sample in samples {
    invariant if misfits.is_empty() {
      layouts.size == at and every it in 0..at { is_layout_of(layouts[it], template, samples[it]) }
    } else {
      any it in samples { lay_out(template, it) fails _ }
    }

    layouts.push(lay_out(template, sample)) catch failure {
      match failure {
        TooTall(found) => fail Refusal.too_long(explain(found, template, sample))
        TooManyPages(_) => fail Refusal.too_long(too_many_pages)
        TooNarrow(found) => misfits = worst_on_each_line(misfits + found.misfits).values()
      }
    }
  }

  if not misfits.is_empty() { fail Refusal.too_narrow(misfits) }
  Run { template, outcomes: onto_sheets(layouts, template.paper.sides) }
}

fn onto_sheets(layouts: [Layout], sides: Sides) -> List<Outcome> {
  // Each customer's envelope has their own pages, and nothing of anyone else's.
  claim result.size == layouts.size
  claim result.map(outcome => outcome.layout) == layouts
  claim every customer in 0..result.size {
    result[customer].sheets == sheets_for(customer, layouts[customer].pages.size, sides)
      and result[customer].sheets.size == sheets_needed(layouts[customer].pages.size, sides)
  }

  printed = print_run(layouts.map(it => it.pages.size), sides)
  var outcomes = List<Outcome>()
  for customer, laid_out in layouts {
    outcomes.push(Outcome { layout: laid_out, sheets: sheets_of(printed, customer) })
  }

  outcomes
}
