import json
import test_tabs { BrowserTab, css, wait }
import ./page_helpers { flat_source, open_page, open_uncounted, texts, wait_for_counts, write }

with test_tabs

const places: List<Text> = [".impact", ".totals", ".chart", "section:has(> #cases)", "#line-price"]

fn marked_places(tab: BrowserTab) -> List<Text> {
  places.filter(place => texts(tab, "{place} .out-of-date") == ["Out of date"])
}

fn add_line(tab: BrowserTab) {
  tab.click(css("[data-kind=notice]"))
  tab.press("enter")
  tab.press("x")
}

test "an old count is marked from the first key, and can't be approved until it's replaced" {
  set_time_limit(120s)
  tab = open_page()
  expect marked_places(tab) == []
  add_line(tab)
  tab.click("Review the change")
  var looks = 0
  while texts(tab, ".review .headline") == ["+3,087 sheets"] {
    expect marked_places(tab) == places and tab.has_text(css(".review"), "Out of date")
    expect tab.is_disabled("Approve") and looks < 100
    wait(10ms)
    looks += 1
  }

  // So some of those came after the pause, while the workers were counting.
  expect looks > 80
  expect texts(tab, ".review .headline") == ["+5,970 sheets"]
    and tab.count(css(".out-of-date")) == 0
  tab.click("Approve")
  expect texts(tab, "#sheets") == ["370,238"] and marked_places(tab) == []
}

test "the statement on show doesn't wait for the count" {
  set_time_limit(120s)
  tab = open_page()
  add_line(tab)
  expect tab.has_text(css(".sample-bar"), "Out of date")
  wait(200ms)
  expect texts(tab, "[data-kind=notice] .line").last() == "x"
  expect not tab.has_text(css(".sample-bar"), "Out of date") and marked_places(tab) == places
}

test "a line that's deleted again leaves the old count, however far its own had got" {
  set_time_limit(120s)
  tab = open_page()
  add_line(tab)
  wait(each(100ms, 805ms, 1s))
  tab.press("backspace")
  tab.press("backspace")
  for _ in 0..50 {
    if marked_places(tab) != places { expect texts(tab, ".headline") == ["+3,087 sheets"] }
    wait(20ms)
  }

  expect texts(tab, ".headline") == ["+3,087 sheets"] and marked_places(tab) == []
}

test "nothing is counted or can be approved when the page has just opened" {
  set_time_limit(120s)
  tab = open_uncounted()
  expect texts(tab, ".headline, #sheets, #cost") == ["Counting…", "…", "…"]
  expect tab.count(css("[data-kind=row]")) == 56
  tab.click("Review the change")
  expect tab.is_disabled("Approve")
  wait_for_counts()
  expect tab.is_enabled("Approve")
}

test "a count that ends after the settings have changed goes by the new ones" {
  set_time_limit(120s)
  tab = open_page()
  add_line(tab)
  wait(805ms)
  tab.click("Settings")
  tab.type("Customers", "1")
  tab.click("Save")
  expect marked_places(tab) == places
  wait_for_counts()
  expect texts(tab, "#sheets, #cost") == ["1", "£0.72"] and marked_places(tab) == []
}

test "another tab's edit or approval marks this tab's counts too" {
  set_time_limit(120s)
  (first, second) = (open_page(), open_page())
  second.click("Review the change")
  add_line(first)
  expect marked_places(second) == places and second.is_disabled("Approve")
  wait(200ms)
  wait_for_counts()
  expect texts(second, ".review .headline") == ["+5,970 sheets"] and second.is_enabled("Approve")

  approved = first.value("Template").replace("custom.\nx", "custom.")
  second.store(:local, "approved", json.encode(approved))
  expect marked_places(second) == places and second.is_disabled("Approve")
  wait_for_counts()
  expect texts(second, ".review .headline") == ["+2,883 sheets"] and marked_places(second) == []
}

// Of all who are overdue, only sample 2 of 121 rows has a name and a street that wrap this line.
const too_tall_for_one =
  "{flat_source}\n[overdue notice]\n1\n2\n3\n4\n\{customer} \{street} {"x".repeat(25)}"

test "a draft that just one sample has no room for is never approved, and its pages go" {
  set_time_limit(120s)
  tab = open_page()
  tab.type("Rows in the sample", "121")
  tab.type("Template", "")
  tab.paste("Template", too_tall_for_one)
  wait(200ms)
  expect tab.count(css(".print")) == 25 and texts(tab, ".problems li") == []

  // Until the count ends, that sample is shown with the last template that worked.
  tab.click("Next sample")
  expect tab.has_text(css(".sample-bar"), "Out of date") and tab.has_text(css("#page-1"), "Harrow")
  tab.click("Previous sample")
  tab.click("Review the change")
  expect tab.is_disabled("Approve")

  wait_for_counts()
  expect tab.is_disabled("Approve") and texts(tab, ".problems li")[0].starts_with("Line 17 This")
  expect tab.has_text(css("#page-1"), "Harrow") and texts(tab, "#sheets") == ["367,355"]
  expect marked_places(tab).has(".totals") and tab.has_text(css(".sample-bar"), "Out of date")
}

test "a mistake that's typed during a count leaves the pages and counts of the text before it" {
  set_time_limit(120s)
  tab = open_page()
  add_line(tab)
  wait(700ms)
  tab.press("\{")
  wait(200ms)
  wait_for_counts()
  expect texts(tab, "[data-kind=notice] .line").last() == "x"
    and texts(tab, "#sheets") == ["370,238"]
  expect marked_places(tab) == places[1..]

  tab.click("Approved")
  expect texts(tab, "#sheets") == ["364,268"] and marked_places(tab) == []
}

test "the example's counts are marked while they stand in for the approved template's" {
  set_time_limit(120s)
  tab = open_page(saved: [("approved", json.encode("{too_tall_for_one}\n[notice]\nOne"))])
  expect texts(tab, ".headline") == ["+3,087 sheets"] and marked_places(tab) == []
  tab.click("Approved")
  expect texts(tab, "#sheets") == ["364,268"] and marked_places(tab) == places[1..]
}
