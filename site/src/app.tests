import test_tabs { css, open_tab }

with test_tabs

test "the total at the foot of one page is at the top of the next" {
  tab = open_tab("/")
  carried = tab.texts(css("#page-1 [data-kind=carried]"))[0]
  brought = tab.texts(css("#page-2 [data-kind=brought]"))[0]
  expect carried.contains("£") and carried.replace("Carried", "Brought") == brought
}

test "a longer statement has one more row" {
  tab = open_tab("/")
  rows = tab.count(css("[data-kind=row]"))
  tab.click("Longer statement")
  expect tab.count(css("[data-kind=row]")) == rows + 1
}
