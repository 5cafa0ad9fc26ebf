// What comes of trying the text of a template on the samples.
import ../rules/statement { Statement }
import ../template/parse { parse }
import ../template/template { Problem }
import ./run { Run, run_samples }

pub type Trial = ran(Run) | refused(List<Problem>)

pub fn try_source(source: Str, samples: [Statement]) -> Trial {
  parsed = parse(source)
  if not parsed.problems.is_empty() { return :refused(parsed.problems) }
  :ran(run_samples(parsed.template, samples) catch refusal { return :refused(refusal.problems) })
}
