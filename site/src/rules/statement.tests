import ../helpers { statement_of }

fn range_of(amounts: [Money]) -> (Money, Money) {
  statement_of(5_000, amounts.map(amount => ("Flour", amount))).page_total_range()
}

test "a page's total can be lower or higher than any row's amount, or the sum of them all" {
  expect range_of([]) == (0, 0)
  expect range_of([3, 4]) == (0, 7)
  expect range_of([-50, 60, -5, 60, -70, 1, -70, 9]) == (-139, 115)
}

test "the range of a page's total is that of every run of rows" (pence: List<i16>) {
  amounts = pence.map(it => Money.units(it))
  var sums = List<Money>()
  for end in 0..=amounts.size {
    for start in 0..=end { sums.push(amounts[start..end].sum()) }
  }

  (lowest, highest) = range_of(amounts)
  expect sums.min() == lowest and sums.max() == highest
}
