fn side(customer: Int, page: Int) -> Side { Side { customer, page } }

test "an odd page leaves its back blank, and the next customer starts a new sheet" {
  run = print_run([3, 2], :both)
  expect run == [
    Sheet { front: side(0, 0), back: side(0, 1) },
    Sheet { front: side(0, 2), back: none },
    Sheet { front: side(1, 0), back: side(1, 1) },
  ]
  expect sheets_of(run, 1) == [run[2]]
}

test "printing on one side takes a sheet for each page" { expect print_run([3, 2], :one).size == 5 }
