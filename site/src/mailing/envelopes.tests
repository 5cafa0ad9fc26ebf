test "each size of envelope has its own statements, sheets and cost" {
  rates = Rates {
    dl_sheets: 2,
    c5_sheets: 4,
    dl_postage: 0.5,
    c5_postage: 1,
    c4_postage: 3,
    sheet_cost: 0.1,
  }

  batches = [(100, 1), (10, 2), (7, 4), (2, 5)].map(((statements, sheets_each)) => Batch {
    statements,
    sheets_each,
  })

  counted = tally(batches, rates)
  expect counted.dl == Totals { statements: 110, sheets: 120, cost: 67 }
  expect counted.c5 == Totals { statements: 7, sheets: 28, cost: 9.8 }
  expect counted.c4 == Totals { statements: 2, sheets: 10, cost: 7 }
  expect counted.overall() == Totals { statements: 119, sheets: 158, cost: 83.8 }
}

test "a C5 that holds no more than a DL is never used" {
  rates = Rates { dl_sheets: 3, c5_sheets: 2 }
  expect [2, 3, 4].map(sheets => rates.envelope_for(sheets)) == [:dl, :dl, :c4]
}

expect tally([], Rates {}).overall() == Totals {}
