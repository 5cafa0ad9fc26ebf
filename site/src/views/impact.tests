import test_tabs { css }
import ../page_helpers { flat_source, open_page, open_small_mailing, review, texts, write }

with test_tabs

const with_notice = "{flat_source}\n[notice]\nOne\nTwo\nThree\nFour"

// The statements of 30, 37 and 77 rows gain a sheet. Those with a blank side just fill it.
test "a notice adds sheets, and taking it out again saves them" {
  set_time_limit(120s)
  tab = open_small_mailing()
  review(tab, "Approve")
  expect tab.is_visible("No changes yet")

  write(tab, with_notice)
  expect texts(tab, ".impact :is(.headline, li)") == [
    "+3 sheets",
    "Paper and postage +£0.68",
    "Statements with more sheets 3",
    "In a larger envelope 1",
  ]
  expect texts(tab, "#envelopes td").join(" ") == "DL 1 – 2 C5 2 −1 7 C4 7 +1 56"
  tab.click("Approved")
  expect texts(tab, "#sheets") == ["62"]

  review(tab, "Approve")
  tab.reload()
  write(tab, flat_source)
  expect texts(tab, ".impact :is(.headline, li)")
    == ["−3 sheets", "Paper and postage −£0.68", "Statements with fewer sheets 3"]
}

test "the approved template has its own pages, and discarding the draft goes back to it" {
  set_time_limit(120s)
  tab = open_page()
  expect texts(tab, "[data-kind=notice]")[0].ends_with("continued custom.")
  tab.click("Approved")
  expect texts(tab, "[data-kind=notice]")[0].ends_with("the day before.")
  tab.click(css("[data-kind=footer]"))
  expect texts(tab, ".code-line[aria-current=true]")[0] == "[footer]"

  tab.click("Draft")
  review(tab, "Discard the draft")
  expect texts(tab, "[data-kind=notice]")[0].ends_with("the day before.")
  expect not tab.value("Template").contains("continued custom")
}

test "a mistake can't be approved, even before it has been reported" {
  set_time_limit(120s)
  tab = open_page()
  tab.type("Template", "oops")
  tab.click("Review the change")
  expect tab.is_disabled("Approve") and tab.stored(:local, "approved") is none
}

test "a saved template that doesn't run is shown with the starter's pages" {
  set_time_limit(120s)
  tab = open_page()
  tab.store(:local, "approved", `"oops"`)
  tab.reload()
  tab.click("Approved")
  expect texts(tab, "[data-kind=notice]")[0].ends_with("the day before.")
}

test "a page footer that still fits on its line costs nothing" {
  set_time_limit(120s)
  tab = open_page()
  review(tab, "Discard the draft")
  wording = "Harrow & Finch Ltd, registered in England, 01234567"
  write(tab, tab.value("Template").replace("Harrow & Finch Ltd", wording))
  expect texts(tab, ".headline") == ["No extra sheets"]
  expect texts(tab, "#page-1 [data-kind=page_footer] .line").last() == "{wording} Page 1 of 2"
}
