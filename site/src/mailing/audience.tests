import ./samples { Sample }

// The number of rows that each customer has.
fn lengths_of(customers: Size, commonest: Size) -> List<Int> {
  var lengths = List<Int>()
  for rows, count in customers_by_length(customers, commonest, 180) { lengths.grow_by(count, rows) }
  lengths
}

test "a small mailing's customers are spread around the middle length" {
  expect lengths_of(1, 30) == [48]
  expect lengths_of(10, 30) == [15, 23, 30, 37, 44, 53, 63, 77, 96, 134]
}

test "a length's customers are shared equally, and those left over go to the lowest numbers" {
  first = Sample { rows: 56 }.position()
  expect customers_by_sample(250_000, 30)[first..first + 20]
    == List.filled(18, 127) + List.filled(2, 126)
  expect customers_by_sample(1, 30)[Sample { rows: 48 }.position()] == 1
}
