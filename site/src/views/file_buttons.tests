import test_tabs { css, wait }
import ../page_helpers { choose_file, flat_source, open_page, review, texts }

with test_tabs

test "a file replaces the draft, once that's been confirmed" {
  set_time_limit(120s)
  tab = open_page()
  example = tab.value("Template")
  choose_file(tab, flat_source)
  tab.click("Cancel")
  expect tab.value("Template") == example

  choose_file(tab, flat_source.replace("\n", "\r\n"))
  tab.click("Replace")
  wait(1s)
  expect tab.value("Template") == flat_source and tab.count(css(".print")) == 12

  tab.click("Download")
  expect tab.downloads().map(file => (file.name, file.body.utf8_lossy()))
    == [("statement-draft.txt", flat_source)]
}

test "a line that the editor shows as ended by a lone CR is counted as a line" {
  set_time_limit(120s)
  tab = open_page()
  choose_file(tab, "{flat_source}\n[notice]\nOne\rTwo\r\nThree")
  tab.click("Replace")
  wait(1s)
  expect texts(tab, "[data-kind=notice] .line") == ["One", "Two", "Three"]
}

test "a file that isn't text, or is too large, is refused" {
  set_time_limit(120s)
  tab = open_page()
  choose_file(tab, List.filled(3, u8(0xff)))
  choose_file(tab, "a".repeat(50_001))
  expect tab.is_visible("A template is a text file of up to 50 KB.")
  expect not tab.is_visible("Replace")
}

test "a file of exactly 50,000 bytes is accepted" {
  set_time_limit(120s)
  tab = open_page()
  start = "{tab.value("Template")}# "
  largest = start + "x".repeat(50_000 - start.size)
  choose_file(tab, largest)
  tab.click("Replace")
  wait(1s)
  expect tab.value("Template") == largest and texts(tab, ".headline") == ["+3,087 sheets"]
  expect texts(tab, ".out-of-date") == []
}

test "on the Approved tab, Download gives the approved text under its own name" {
  set_time_limit(120s)
  tab = open_page()
  approved = tab.value("Template").replace("Thank you for your continued custom.\n", "")
  tab.click("Approved")
  tab.click("Download")
  expect tab.downloads().map(file => (file.name, file.body.size, file.body.utf8_lossy()))
    == [("statement-approved.txt", 1_163, approved)]
}

test "starting over brings back both versions of the example" {
  set_time_limit(120s)
  tab = open_page()
  headline = texts(tab, ".headline")
  review(tab, "Approve")
  tab.type("Template", "oops")
  tab.click("Start over")
  tab.click("Go back")
  wait(1s)
  expect texts(tab, ".headline") == headline
}
