// What counting has found out about one version's templates.
import ./mailing/count { Count, Trial }
import ./template/template { Problem, Template }

// The last template that every sample passed, and the last that one refused, with its problems.
pub type Trials { pub readonly passed: Count?, refused: (Template, List<Problem>)? }

pub fn Trials.new() -> Trials { Trials { passed: none, refused: none } }

pub fn Trials.record(edit self, template: Template, take trial: Trial) {
  match take trial {
    :counted(count) => @passed = count
    :refused(problems) => @refused = (template, problems)
  }
}

// This is empty for a template that hasn't been tried yet.
pub fn Trials.problems_with(self, template: Template?) -> List<Problem> {
  if @refused is some((tried, problems)) and template == tried { problems } else { [] }
}

test "a refusal belongs to its own template, and leaves the last count" {
  (good, bad) = (Template {}, Template { paper: template.Paper { lines: 10 } })
  problem = Problem { line: 4, message: "Too tall." }
  var trials = Trials()
  trials.record(good, :counted(Count { template: good, samples: [] }))
  trials.record(bad, :refused([problem]))
  expect trials.passed?.template == good
  expect trials.problems_with(bad) == [problem] and trials.problems_with(good) == []
}
