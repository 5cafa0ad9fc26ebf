import test_tabs { css, open_tab }

with test_tabs

test "the total at the foot of one page is at the top of the next" {
  set_time_limit(120s)
  tab = open_tab("/")
  carried = tab.texts(css("#page-1 [data-kind=carried]"))[0]
  brought = tab.texts(css("#page-2 [data-kind=brought]"))[0]
  expect carried.contains("£") and carried.replace("Carried", "Brought") == brought
}

test "a subtotal of over a thousand pounds prints on one line" {
  set_time_limit(120s)
  tab = open_tab("/")
  tab.click("Shorter statement")
  expect tab.texts(css("#page-2 [data-kind=subtotal] .line")).has("Larder total £1,066.97")
}

test "a longer statement has one more row" {
  set_time_limit(120s)
  tab = open_tab("/")
  rows = tab.count(css("[data-kind=row]"))
  tab.click("Longer statement")
  expect tab.count(css("[data-kind=row]")) == rows + 1
}

test "the first visit shows a statement that one extra line has spilled onto another sheet" {
  set_time_limit(120s)
  tab = open_tab("/")
  expect tab.texts(css("figcaption b"))
    == ["Sheet 1, front", "Sheet 1, back", "Sheet 2, front", "Sheet 2, back"]
  expect tab.count(css(".paper.blank")) == 1

  // Of its 54 lines, the header has 3, the total 1, the footer 6 and the page's footer 2.
  expect tab.texts(css("#page-3 .spare")) == ["42 lines spare"]
  tab.press("v")
  expect tab.texts(css("figcaption b")) == ["Sheet 1, front", "Sheet 1, back"]
}

test "the keys work outside the editor, and are only letters inside it" {
  set_time_limit(120s)
  tab = open_tab("/")
  for key in ["j", "j", "k"] { tab.press(key) }
  expect tab.value("Rows in the sample") == "57"

  small = tab.bounding_box(css("#page-1")).width
  tab.press("z")
  expect tab.bounding_box(css("#page-1")).width > 1.9 * small

  tab.press_in("Template", "j")
  expect tab.value("Rows in the sample") == "57"
}

test "the page fits a phone, a tablet and a small laptop" {
  set_time_limit(120s)
  tab = open_tab("/")
  for width in [360, 820, 1100] {
    tab.resize(width, 800)
    expect not tab.overflows_horizontally(css("html"))
    cases = tab.bounding_box(css("#cases"))
    expect cases.x + cases.width <= F64(width)
  }
}

test "clicking and typing at random breaks nothing" {
  set_time_limit(300s)
  open_tab("/").run_random_steps(40)
}
