fn row_in(group: Str) -> Row {
  Row { group, date: "", reference: "", description: "", amount: 1 }
}

test "each group has a heading, its rows and a subtotal" {
  rows = [row_in("Flour"), row_in("Flour"), row_in("Dairy")]
  expect parts_of(rows, [4]) == [
    :heading(0), :row(0), :row(1), :subtotal(1),
    :heading(2), :row(2), :subtotal(2),
    :notice(4), :footer,
  ]
}

test "a statement with no rows still has its notices and its footer" {
  expect parts_of([], [2, 5]) == [:notice(2), :notice(5), :footer]
}
