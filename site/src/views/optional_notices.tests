import json
import test_tabs { BrowserTab, css, wait }
import ../page_helpers {
  add_settings, open_page, open_small_mailing, open_uncounted, rows_on_pages, texts,
  wait_for_counts, write, flat_source,
}

with test_tabs

fn listed(tab: BrowserTab) -> List<Text> { texts(tab, "#optional-notices button") }

fn is_marked(tab: BrowserTab) -> Bool {
  texts(tab, "section:has(> #optional-notices) .out-of-date") == ["Out of date"]
}

// The first visit's draft, with its notice made optional and `more` after that.
fn open_with_optional(more: Str = "") -> BrowserTab {
  tab = open_page()
  draft = tab.value("Template").replace("[notice]", "[optional notice]")
  write(tab, draft.replace("[overdue notice]", "{more}[overdue notice]"))
  tab
}

const second = "[optional notice]\nOrder online.\n"

test "an optional notice costs no sheets, and goes to all who have room for it" {
  set_time_limit(120s)
  tab = open_with_optional()
  expect texts(tab, "#sheets, #cost") == ["357,126", "£200,829.45"]
  expect listed(tab) == ["Changes to our deliveries 239,771"] and not is_marked(tab)
  expect texts(tab, "[data-case=notice_left_out] b") == ["10,229"]
  expect rows_on_pages(tab).size == 2 and tab.count(css("[data-kind=optional_notice]")) == 0
  expect texts(tab, "#page-2 .flag").has("An optional notice is left out")

  tab.type("Rows in the sample", "20")
  expect texts(tab, "figcaption b") == ["Sheet 1, front", "Sheet 1, back"]
  expect tab.count(css("[data-kind=optional_notice], #page-2 [data-kind=footer]")) == 2

  add_settings(tab, "keep heading = 2\nkeep subtotal = 2\nkeep footer = 2")
  expect texts(tab, "#sheets") == ["357,510"]
  expect listed(tab) == ["Changes to our deliveries 239,086"]

  tab.click("Approved")
  expect listed(tab) == []
}

test "on one side of the paper, with a keep, a notice goes to fewer customers" {
  set_time_limit(120s)
  tab = open_with_optional()
  write(tab, tab.value("Template").replace("sides = 2", "sides = 1\nkeep footer = 2"))
  expect texts(tab, "#sheets, #cost") == ["597,397", "£270,456.43"]
  expect listed(tab) == ["Changes to our deliveries 217,389"]
  expect texts(tab, "[data-case=notice_left_out] b") == ["32,611"]
}

test "a short notice gets in where an earlier one didn't" {
  set_time_limit(120s)
  tab = open_with_optional(more: second)
  expect texts(tab, "#sheets") == ["357,126"]
  expect listed(tab) == ["Changes to our deliveries 239,771", "Order online. 245,485"]
  expect texts(tab, "[data-case=notice_left_out] b") == ["13,112"]
  expect texts(tab, "[data-kind=optional_notice]") == ["Order online."]
  expect texts(tab, "#page-2 .spare") == ["3 lines spare"]
}

test "a notice that's too tall goes to nobody, but its figures are judged" {
  set_time_limit(120s)
  tab = open_page()
  tall = "[optional notice]\n{"Order online.\n".repeat(60)}[overdue notice]"
  draft = tab.value("Template").replace("[overdue notice]", tall)
  write(tab, draft)
  expect texts(tab, ".problems li") == [] and texts(tab, "#sheets") == ["367,355"]
  expect listed(tab) == ["Order online. 0"]

  write(tab, draft.replace("notice]\nOrder online.", "notice]\n| \{closing}"))
  [problem] = texts(tab, ".problems li") else panic("there's one mistake")
  expect problem.starts_with(`Line 11 {closing} needs 10 characters and has 6.`)
}

test "clicking a listed notice finds its definition, even if it isn't on the pages" {
  set_time_limit(120s)
  tab = open_with_optional(more: second)
  for (words, line) in [("Order online. 245,485", 10), ("Changes to our deliveries 239,771", 3)] {
    tab.click(words)
    heading = tab.bounding_boxes(css(".code-line"))[line - 1]
    expect (tab.bounding_box(css("#selected-band")).y - heading.y).abs() < 1.0
    expect tab.is_focused("Template") and texts(tab, "#optional-notices .here") == [words]
  }
}

test "while a count is out of date, it's marked and stays with its own notice" {
  set_time_limit(120s)
  tab = open_with_optional()
  tab.click("Changes to our deliveries 239,771")
  tab.paste("Template", "\nx")
  expect is_marked(tab)
  wait(200ms)
  expect listed(tab) == ["Changes to our deliveries 239,771"] and is_marked(tab)
  wait_for_counts()
  expect listed(tab) == ["Changes to our deliveries 236,888"] and not is_marked(tab)

  draft = tab.value("Template")
  tab.type("Template", "")
  tab.paste("Template", second + draft)
  wait(200ms)
  expect listed(tab) == ["Order online. …", "Changes to our deliveries 236,888"] and is_marked(tab)
}

// See open_small_mailing. A line adds a page at 15 rows, which has a blank back, and a sheet at 30.
test "the customers who get a notice follow the settings" {
  set_time_limit(120s)
  tab = open_small_mailing()
  write(tab, "{flat_source}\n[optional notice]\n.\n[optional notice]")
  expect listed(tab) == ["(no wording) 9", "(no wording) 10"]
  tab.click("Settings")
  tab.type("Customers", "1")
  tab.click("Save")
  expect listed(tab) == ["(no wording) 1", "(no wording) 1"]
}

test "a saved notice is listed before it's been counted" {
  set_time_limit(120s)
  tab = open_uncounted(saved: [("draft", json.encode("{flat_source}\n{second}"))])
  expect listed(tab) == ["Order online. …"]
}
