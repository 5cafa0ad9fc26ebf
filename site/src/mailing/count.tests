import ../helpers { listed_briefly, template_of }
import ../starter { first_draft }

fn trial_of(source: Str) -> Trial {
  template = template_of([source])
  conclude(template, List.filled_by(per_length, at => try_set(template, at + 1)))
}

fn mistakes_in(trial: Trial) -> List<Text> {
  :refused(problems) = trial else return []
  listed_briefly(problems)
}

test "each sample is counted with its own sheets and cases" {
  set_time_limit(120s)
  :counted(count) = trial_of(first_draft) else panic("the example runs")
  first = Sample { rows: 56 }.position()
  expect count.samples[first] == SampleResult { sheets: 2, cases: [:footer_alone] }
  expect count.samples[first + 1].sheets == 1
}

// Each set passes, unless it's given a refusal.
fn refused_by(refusals: [(Int, Refusal)]) -> List<Text> {
  passed = SetResult.passed(List.filled(longest + 1, SampleResult { sheets: 1, cases: [] }))
  var sets = List.filled(per_length, passed)
  for (number, refusal) in refusals { sets[number - 1] = :refused(refusal) }
  mistakes_in(conclude(Template {}, sets))
}

fn narrow(lines: [(Size, Int)]) -> Refusal {
  :too_narrow(lines.map(((line, needs)) => Misfit { line, field: :amount, needs, has: 5 }))
}

test "any one set can refuse a template" {
  expect refused_by([]) == []
  expect refused_by([(each(1..=per_length), narrow([(3, 6)]))])
    == [`3: {amount} needs 6 characters and has 5`]
}

test "each line is listed once, in order, with the widest figure of any set" {
  expect refused_by([(1, narrow([(9, 7)])), (7, narrow([(9, 8), (3, 6)])), (20, narrow([(9, 6)]))])
    == [`3: {amount} needs 6 characters and has 5`, `9: {amount} needs 8 characters and has 5`]
}

test "a band that's too tall in a later set is reported before any figure" {
  too_tall = Refusal.too_long(Problem { line: 4, message: "Too tall." })
  expect refused_by([(1, narrow([(9, 7)])), (20, too_tall)]) == ["4: Too tall"]
}
