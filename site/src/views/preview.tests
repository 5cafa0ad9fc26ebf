import test_tabs
import ../page_helpers { flat_source, open_page, texts, write }

with test_tabs

test "an awkward case is flagged under its own page alone" {
  tab = open_page()
  expect texts(tab, "#page-3 .flag")
    == ["More sheets than approved", "Only a footer on the last page"]
  expect texts(tab, ".flag").size == 2
}

test "printing on one side shows no backs" {
  tab = open_page()
  write(tab, "{flat_source}\n[page]\nsides = 1")
  tab.type("Rows in the sample", "6")
  expect texts(tab, "figcaption b") == ["Sheet 1, front", "Sheet 2, front"]
}
