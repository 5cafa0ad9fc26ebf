import test_tabs { BrowserTab, css }
import ../page_helpers { flat_source, open_page, texts, write }

with test_tabs

test "an awkward case is flagged under its own page alone" {
  set_time_limit(120s)
  tab = open_page()
  expect texts(tab, "#page-3 .flag")
    == ["More sheets than approved", "Only a footer on the last page"]
  expect texts(tab, ".flag").size == 2
}

test "printing on one side shows no backs" {
  set_time_limit(120s)
  tab = open_page()
  write(tab, "{flat_source}\n[page]\nsides = 1")
  tab.type("Rows in the sample", "6")
  expect texts(tab, "figcaption b") == ["Sheet 1, front", "Sheet 2, front"]
}

fn on_show(tab: BrowserTab) -> Text {
  texts(tab, ".sample-bar h2, #sample-facts, #sample-number").join(" / ")
}

test "each of a length's twenty can be seen, with the customers that it stands for" {
  set_time_limit(120s)
  tab = open_page()
  expect on_show(tab)
    == "Marigold Tea Rooms +1 sheet / 56 rows · 3 pages · 2 sheets in a C5 · 127 customers / Sample 1 of 20"
  expect tab.is_disabled("Previous sample")

  tab.click("Next sample")
  expect on_show(tab)
    == "Two Magpies Deli / 56 rows · 2 pages · 1 sheet in a DL · 127 customers / Sample 2 of 20"
  expect tab.has_text(css("#page-1"), "Two Magpies Deli") and tab.count(css(".print")) == 2

  for _ in 2..20 { tab.click("Next sample") }
  expect on_show(tab).starts_with("Marigold Kitchen")
  expect on_show(tab).ends_with("126 customers / Sample 20 of 20")
    and tab.is_disabled("Next sample")
  tab.click("Previous sample")
  expect texts(tab, "#sample-number") == ["Sample 19 of 20"]
}

test "picking another length shows its number 1, and picking the same one doesn't" {
  set_time_limit(120s)
  tab = open_page()
  tab.click("Next sample")
  tab.click("Longer statement")
  expect texts(tab, "#sample-number") == ["Sample 1 of 20"]

  tab.click("Next sample")
  tab.type("Rows in the sample", "180")
  expect texts(tab, "#sample-number") == ["Sample 1 of 20"]

  tab.click("Next sample")
  tab.press("j")
  tab.press("v")
  expect texts(tab, "#sample-number") == ["Sample 2 of 20"]
}

test "awkward cases are visited in order of length, and then of number" {
  set_time_limit(120s)
  tab = open_page()
  tab.click(css("[data-case=extra_sheet]"))
  expect on_show(tab).starts_with("Copper Kettle Café +1 sheet / 56 rows")
  expect texts(tab, "#sample-number") == ["Sample 6 of 20"]
  expect texts(tab, ".flag").has("More sheets than approved")

  tab.click(css("[data-case=extra_sheet]"))
  expect tab.value("Rows in the sample") == "57"
  expect texts(tab, "#sample-number") == ["Sample 2 of 20"]
}
