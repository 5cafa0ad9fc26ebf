// What comes of trying the text of a template on the samples.
import ../rules/statement { Statement }
import ../template/parse { parse }
import ../template/template { Problem }
import ./run { Run, run_samples }

pub type Trial = ran(Run) | refused(List<Problem>)

pub fn try_source(source: Str, samples: [Statement]) -> Trial {
  claim if result is :ran(run) {
    run.template == parse(source).template and run.is_of(samples)
  }

  claim if result is :ran(run) { run.template.prints_its_sums() }

  // A draft with no problems can be approved, so a refusal always has one.
  claim if result is :refused(problems) { not problems.is_empty() }

  parsed = parse(source)
  if not parsed.problems.is_empty() { return :refused(parsed.problems) }
  :ran(run_samples(parsed.template, samples) catch refusal { return :refused(refusal.problems()) })
}
