import test_tabs { css }
import ../page_helpers { open_small_mailing, texts }

with test_tabs

test "each case says how many customers have it" {
  set_time_limit(120s)
  tab = open_small_mailing()
  expect texts(tab, "#cases b")
    == ["10", "1", "none", "1", "none", "none", "none", "0", "none", "none"]
  expect tab.is_disabled(css("[data-case=lone_row]"))
}

test "a case jumps to its page in each sample that has it, and then starts again" {
  set_time_limit(120s)
  tab = open_small_mailing()
  tab.type("Rows in the sample", "172")
  for (rows, last_page) in List.filled(20, (176, 36)) + List.filled(20, (6, 2)) + [(11, 3)] {
    tab.click(css("[data-case=footer_alone]"))
    expect tab.value("Rows in the sample") == "{rows}"
    expect texts(tab, "#page-{last_page} .flag").has("Only a footer on the last page")
    expect tab.count(css("#page-{last_page} [data-kind=row]")) == 0
    expect 0.0 < tab.bounding_box(css("#page-{last_page} [data-kind=footer]")).y < 900.0
  }
}
