import ../helpers { small_source, statement_of, template_of }
import ../rules/money { Money }

// Each letter is a row in the group of that name. The approved template has no more bands.
fn cases_of(groups: Str, more_bands: Str = "") -> List<(Case, Int)> {
  sample = statement_of(0, groups.words().list().map(group => (group, Money.units(100))))
  draft = run.run_samples(template_of([small_source, more_bands]), [sample])
  approved = run.run_samples(template_of([small_source]), [sample])
  find_awkward(draft.outcomes[0], draft.template.paper.sides, approved.outcomes[0].sheets.size)
    .map(finding => (finding.case, finding.page))
}

test "each case is found on its own page" {
  expect cases_of("") == [(:no_rows, 0)]
  expect cases_of("a a a a a a") == [(:parted_subtotal, 1)]
  expect cases_of("a a a b b") == [(:lone_row, 0)]
  expect cases_of("a a a a b") == [(:moved_heading, 1)]
  expect cases_of("a a a a", more_bands: "[notice]\n1\n2") == [(:notice_page, 1)]
  expect cases_of("a a a a a a a a a a") == [(:no_line_spare, 1)]
  expect cases_of("a a a a a a a a a a", more_bands: "[notice]\n1")
    == [(:extra_sheet, 2), (:notice_page, 2)]
}

test "a full page is only a risk if there's no blank side after it" {
  expect cases_of("a a a a a") == []
  expect cases_of("a a a a a", more_bands: "[page]\nsides = 1") == [(:no_line_spare, 0)]
}

test "a break that falls between two groups isn't awkward" { expect cases_of("a a a a a b") == [] }

test "a statement with two awkward pages has that case once" {
  sample = statement_of(0, "a a a b b b c c".words().list().map(group => (group, Money.units(100))))
  outcome = run.run_samples(template_of([small_source]), [sample]).outcomes[0]
  expect find_awkward(outcome, :both, none).map(it => it.case) == [:lone_row, :lone_row]
  expect cases_in(outcome, :both) == [:lone_row]
}
