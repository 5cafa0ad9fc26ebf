// Runs a template's text on some samples, and reads back what comes of it.
import ../helpers { listed_briefly, plain_statement, template_of }
import ../rules/printing { print_pages }
import ../rules/statement { Statement }
import ../template/parse { parse }
import ../template/template { BandKind, Problem }
import ./run { Run, run_samples }
import ./samples { make_samples }

pub type Tried = ran(Run) | refused(List<Problem>)

pub fn try_source(source: Str, samples: [Statement]) -> Tried {
  parsed = parse(source)
  if not parsed.problems.is_empty() { return :refused(parsed.problems) }
  :ran(run_samples(parsed.template, samples) catch refusal { return :refused(refusal.problems()) })
}

pub fn mistakes_in(source: Str) -> List<Text> {
  :refused(problems) = try_source(source, make_samples(1)) else return []
  listed_briefly(problems)
}

// What the sample of `rows` rows prints for the bands of one kind.
pub fn printed_lines(source: Str, rows: Int, kind: BandKind) -> List<Text> {
  samples = make_samples(1)
  :ran(run) = try_source(source, samples) else panic("the template has a mistake")
  print_pages(run.template, samples[rows], run.outcomes[rows].layout)
    .flat_map(page => page.bands.filter(band => band.name.kind == kind))
    .flat_map(band => band.lines.map(line => line.text))
}

// The one mistake that a statement of one row brings on, or "none".
pub fn problem_with(source: Str) -> Text {
  _ = run_samples(template_of([source]), [plain_statement(1)]) catch refusal {
    [problem] =
      listed_briefly(refusal.problems()) else panic("a band that doesn't fit is reported alone")
    return problem
  }

  "none"
}
