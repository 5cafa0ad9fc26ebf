// The owner's cases for {page_total}.
import test_tabs { BrowserTab, css }
import ./page_helpers { add_settings, open_page, open_with, rows_on_pages, texts, write }

with test_tabs

fn open_with_total_in_foot() -> BrowserTab {
  open_with("Harrow & Finch Ltd", `This page {page_total}`)
}

// What follows "This page" on each page that has those words.
fn page_totals(tab: BrowserTab) -> List<Text> {
  texts(tab, ".print .line").filter_map(line => {
    some(Text(try (try line.strip_prefix("This page")).words().list().first()))
  })
}

fn show(tab: BrowserTab, rows: Int, number: Int) {
  tab.type("Rows in the sample", "{rows}")
  for _ in 1..number { tab.click("Next sample") }
}

test "each page's total takes what's brought forward to what's carried" {
  set_time_limit(120s)
  tab = open_with_total_in_foot()
  expect texts(tab, "#sheets") == ["367,355"] and texts(tab, ".out-of-date, .problems") == []
  expect page_totals(tab) == ["£854.19", "£1,199.61", "£0.00"]
  expect texts(tab, "#page-1 .line").has("Opening balance £72.51")
  expect texts(tab, "[data-kind=carried]")
    == ["Carried forward £926.70", "Carried forward £2,126.31"]

  show(tab, 0, 1)
  expect page_totals(tab) == ["£0.00"] and texts(tab, ".line").has("To pay £210.87")
  show(tab, 31, 4)
  expect page_totals(tab)[1] == "-£25.44"
}

test "the totals go by the pages that the keeps make" {
  set_time_limit(120s)
  tab = open_with_total_in_foot()
  add_settings(tab, "keep heading = 2\nkeep subtotal = 2\nkeep footer = 2")
  expect texts(tab, "#sheets") == ["368,424"]
  expect page_totals(tab) == ["£854.19", "£1,153.05", "£46.56"]
}

test "a total in the carried band costs a line, and isn't on the last page" {
  set_time_limit(120s)
  tab = open_with(
    "[carried forward]\n---\n",
    "[carried forward]\n---\nThis page >> \{page_total}\n",
  )
  expect texts(tab, "#sheets, #cost") == ["371,145", "£204,325.50"]
  expect page_totals(tab) == ["£854.19", "£1,199.61"] and rows_on_pages(tab).size == 3
  expect not tab.has_text(css("#page-3"), "This page")
}

test "a total is the same above the rows and below them" {
  set_time_limit(120s)
  tab = open_page()
  write(
    tab,
    [
      "[page]\nlines = 10\nwidth = 40",
      "[header]\nTop \{page_total}",
      "[row]\n\{amount}",
      "[brought forward]\n\{balance}",
      "[carried forward]\n\{balance}",
      "[footer]\nEnd \{page_total}",
    ].join("\n"),
  )
  show(tab, 12, 1)
  expect rows_on_pages(tab) == [8, 4]
  expect texts(tab, "#page-1 .band:not([data-kind=row])") == ["Top £256.67", "£308.15"]
  expect texts(tab, "#page-2 .band:not([data-kind=row])")
    == ["Top -£37.25", "£308.15", "End -£37.25"]
}

test "a total with too little room is a mistake, and the Amount column has enough" {
  set_time_limit(120s)
  tab = open_with("[page footer]\n", "[page footer]\n| \{page_total}\n")
  expect texts(tab, ".problems li") == [
    "Line 67 \{page_total} needs 9 characters and has 6. Give it more room, since a figure can't be broken between lines.",
  ]
  tab.click("Review the change")
  expect tab.is_disabled("Approve")
  tab.press("escape")

  write(tab, tab.value("Template").replace(`| {page_total}`, `| | | This page | {page_total}`))
  expect texts(tab, ".out-of-date, .problems") == []
  expect page_totals(tab)[0] == "£854.19"
}

test "a total doesn't stand in for the carried balance" {
  set_time_limit(120s)
  tab = open_with(`Carried forward | | {balance}`, `Carried forward | | {page_total}`)
  expect texts(tab, ".problems li")
    == [`Line 55 A statement needs a [carried forward] band that prints {balance}.`]
}
