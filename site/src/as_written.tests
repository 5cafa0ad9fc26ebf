// The owner's cases for printing and counting just what was written.
import test_tabs
import ./page_helpers { open_with, texts, write }

with test_tabs

const extra_line = "Thank you for your continued custom."
const line_above = "Fridays. Please order by noon on the day before."

test "wording that starts with # is printed and counted, and a comment isn't" {
  set_time_limit(120s)
  tab = open_with(extra_line, "#1 for freshness in Kent")
  expect texts(tab, "[data-kind=notice] .line").last() == "#1 for freshness in Kent"
  expect texts(tab, "#sheets, .headline") == ["+3,087 sheets", "367,355"]

  draft = tab.value("Template")
  for comment in ["# 1 for freshness in Kent", "#"] {
    write(tab, draft.replace("#1 for freshness in Kent", comment))
    expect texts(tab, "[data-kind=notice] .line").last() == line_above
    expect texts(tab, "#sheets, .headline") == ["No extra sheets", "364,268"]
  }
}

test "a setting that's given twice is a mistake on the later line" {
  set_time_limit(120s)
  tab = open_with("sides = 2", "sides = 1\nsides = 2")
  expect tab.value("Template").lines()[20 - 1] == "sides = 2"
  expect texts(tab, ".problems li")
    == ["Line 20 There's already a setting for sides, on line 19. Take one of them out."]
  tab.click("Review the change")
  expect tab.is_disabled("Approve")
  tab.press("escape")

  write(tab, tab.value("Template").replace("sides = 2\n", ""))
  expect texts(tab, "#sheets, .problems") == ["630,008"]
}

test "a line with only a no-break space is empty" {
  set_time_limit(120s)
  tab = open_with(extra_line, "\u{a0}")
  expect texts(tab, "#sheets") == ["364,268"]
  expect tab.value("Template").contains("{line_above}\n\u{a0}\n")
}

test "soft hyphens take no room, and stay in the editor" {
  set_time_limit(120s)
  marked = "We thank all our cus-tom-ers for their con-tin-ued cus-tom this year."
  tab = open_with(extra_line, marked.replace("-", "\u{ad}"))
  expect texts(tab, "#sheets") == ["367,355"]
  expect texts(tab, "[data-kind=notice] .line").last() == marked.replace("-", "")
  expect tab.value("Template").contains(marked.replace("-", "\u{ad}"))
}

test "the first header's balance stays on its line, and costs what the opening balance does" {
  set_time_limit(120s)
  (field, words) =
    (each(`{opening}`, `{balance}`), "Your balance at the start of this month, on 1 March, was")
  tab = open_with("\{town}\n", "\{town}\n{words} {field}\n")
  expect texts(tab, "#page-1 [data-kind=first_header] .line").has("{words} £72.51")
  expect texts(tab, "#sheets, #cost") == ["371,238", "£204,091.05"]
}
