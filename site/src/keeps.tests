// The owner's figures for the first visit's draft, with keeps.
import test_tabs { css }
import ./page_helpers { add_settings, open_page, rows_on_pages, texts, write }

with test_tabs

test "three keeps cure the awkward pages, at a price" {
  set_time_limit(120s)
  tab = open_page()
  add_settings(tab, "keep heading = 2\nkeep subtotal = 2\nkeep footer = 2")
  expect texts(tab, "#sheets, #cost") == ["368,424", "£203,421.45"]
  expect texts(tab, ".impact :is(.headline, li)")[..2]
    == ["+4,156 sheets", "Paper and postage +£857.40"]
  for case in ["footer_alone", "notice_page", "parted_subtotal", "lone_row", "parted_keep"] {
    expect texts(tab, "[data-case={case}] b") == ["none"]
  }

  expect rows_on_pages(tab) == [28, 26, 2]
  expect texts(tab, "#page-2 .spare") == ["11 lines spare"]
  expect texts(tab, "#page-2 [data-kind=carried]") == ["Carried forward £2,079.75"]
  kinds = ["header", "brought", "continued", "row", "row", "subtotal", "notice", "footer"]
  for at, kind in kinds {
    expect tab.attribute(css("#page-3 .band:nth-child({at + 1})"), "data-kind") == kind
  }
}

test "each bad keep is a mistake at its own line, and the defaults change nothing" {
  set_time_limit(120s)
  tab = open_page()
  first_draft = tab.value("Template")
  add_settings(tab, "keep heading = 0\nkeep subtotal = two\nkeep footer = 10")
  expect texts(tab, ".problems li") == [
    "Line 17 Set keep heading to a whole number from 1 to 9.",
    "Line 18 Set keep subtotal to a whole number from 0 to 9.",
    "Line 19 Set keep footer to a whole number from 0 to 9.",
  ]

  write(tab, first_draft)
  add_settings(tab, "keep heading = 1\nkeep subtotal = 0\nkeep footer = 0")
  expect texts(tab, "#sheets") == ["367,355"] and texts(tab, ".out-of-date, .problems") == []
}

// The first page has room for one row, and the footer holds up to nine.
test "a parted keep is counted, and jumps to the page before the break" {
  set_time_limit(120s)
  tab = open_page()
  write(tab, tab.value("Template").replace("[first header]", "[first header]{"\n.".repeat(37)}"))
  add_settings(tab, "keep footer = 9")
  tab.type("Rows in the sample", "0")
  tab.click(css("[data-case=parted_keep]"))
  expect tab.value("Rows in the sample") == "1" and rows_on_pages(tab) == [1, 0]
  expect texts(tab, "#page-1 .flag") == ["A keep is parted"]
  expect not texts(tab, "#page-2 .flag").has("A keep is parted")
}
