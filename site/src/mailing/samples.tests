test "there's a sample of every length" {
  expect make_samples(1).map(sample => Int(sample.rows.size)) == List.filled_by(181, at => Int(at))
}

test "a seed decides the samples" {
  expect make_samples(1) == make_samples(1)
  expect make_samples(1) != make_samples(2)
}

test "the samples include returns and overdue accounts" {
  samples = make_samples(1)
  expect samples.any(sample => sample.rows.any(row => row.amount < 0))
  expect samples.any(sample => sample.is_overdue) and not samples.all(sample => sample.is_overdue)
}
