test "there's a sample of every length" {
  expect make_samples(1).map(sample => Int(sample.rows.size)) == List.filled_by(181, at => Int(at))
}

test "a seed decides the samples" {
  expect make_samples(1) == make_samples(1)
  expect make_samples(1) != make_samples(2)
}

test "the samples include returns and overdue accounts" {
  samples = make_samples(1)
  expect samples.any(sample => sample.rows.any(row => row.amount < 0))
  expect samples.any(sample => sample.is_overdue) and not samples.all(sample => sample.is_overdue)
}

test "each of a length's samples is a customer of its own" {
  expect [1, 2, 6, 20].map(number => Sample { rows: 56, number }.statement().customer.name)
    == ["Marigold Tea Rooms", "Two Magpies Deli", "Copper Kettle Café", "Marigold Kitchen"]
}

test "the samples are in order of length, and then of number" {
  expect [0, 1, 19, 20, sample_count - 1].map(at => sample_at(at)).map(it => (it.rows, it.number))
    == [(0, 1), (0, 2), (0, 20), (1, 1), (180, 20)]
}
