// The {balance} at the top of page 1, in [first header] or in a [header] that stands in for it.
import test_tabs { BrowserTab }
import ./page_helpers { open_page, texts, without_band, write }

with test_tabs

const words = "Your balance at the start of this month, on 1 March, was"

// The first visit's draft with no [first header], and with these lines first in its [header].
fn open_with_stand_in(lines: Str) -> BrowserTab {
  tab = open_page()
  draft = without_band(tab.value("Template"), :first_header)
  write(tab, draft.replace("[header]\n", "[header]\n{lines}\n"))
  tab
}

test "a header that stands in moves its balance to the next line, at a price" {
  set_time_limit(120s)
  tab = open_with_stand_in("{words} \{balance}")
  expect texts(tab, "#page-1 .line")[..2] == [words, "£72.51"]
  expect texts(tab, "#sheets, #cost") == ["361,240", "£202,476.15"]

  write(tab, tab.value("Template").replace("{words} \{balance}", "{words} \{opening}"))
  expect texts(tab, "#sheets, #cost") == ["359,560", "£201,960.45"]
}

test "a header that stands in and fills the page is one mistake, on its own line" {
  set_time_limit(120s)
  tab = open_with_stand_in(List.filled(50, ".").join("\n"))
  line = 1 + (tab.value("Template").lines().find("[header]") else panic("it has a header"))
  expect texts(tab, ".problems li") == [
    "Line {line} What frames the page leaves no room for anything else. Shorten it, or give the page more lines.",
  ]
}
