import ../helpers { plain_statement, small_source, template_of }

fn sheet_counts(more: Str) -> List<Int> {
  samples = [0, 6, 12, 5].map(rows => plain_statement(rows))
  run_samples(template_of([small_source, more]), samples).outcomes.map(it => Int(it.sheets.size))
}

test "each sample gets its own sheets" {
  expect sheet_counts("[page]\nsides = 1") == [1, 2, 3, 1]
  expect sheet_counts("[page]\nsides = 2") == [1, 1, 2, 1]
}

test "one sample's wide figure refuses the run, wherever that sample comes" {
  template = template_of([small_source, "[page]\ncolumns = 5\n[notice]\n| \{closing}"])
  var samples = List.filled(3, plain_statement(9))
  expect run_samples(template, samples).outcomes.size == 3
  samples[each(0..3)] = plain_statement(10)
  expect run_samples(template, samples) fails Refusal.too_narrow(_)
}
