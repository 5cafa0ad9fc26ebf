import test_tabs { css, wait }
import ../helpers { small_source }
import ../page_helpers { open_page, texts, write }

with test_tabs

test "what's typed is printed, and is still there after a reload" {
  set_time_limit(120s)
  tab = open_page()
  write(tab, "{small_source}\n[notice]\nClosed on Mon")
  for key in ["d", "a", "y"] { tab.press(key) }
  wait(1s)
  expect texts(tab, "[data-kind=notice]") == ["Closed on Monday"]
  tab.reload()
  expect texts(tab, "[data-kind=notice]") == ["Closed on Monday"]
}

test "a mistake is reported, and the last good pages stay until it's mended" {
  set_time_limit(120s)
  tab = open_page()
  write(tab, "[notice]\nHello\n{small_source}")
  write(tab, "[notice]\nHello \{nobody}\n{small_source}")
  expect texts(tab, ".problems li") == ["Line 2 There's no field called \{nobody}."]
  expect texts(tab, "[data-kind=notice]") == ["Hello"]
  tab.click("Line 2")
  expect tab.is_focused("Template")

  write(tab, "[notice]\nHello again\n{small_source}")
  expect texts(tab, ".problems li") == []
  expect texts(tab, "[data-kind=notice]") == ["Hello again"]
}

test "a figure that any sample has no room for is a mistake, which can't be counted or approved" {
  set_time_limit(120s)
  tab = open_page()
  example = tab.value("Template")
  advice = "Give it more room, since a figure can't be broken between lines."
  write(tab, example.replace(">9 >10", ">9 >9"))
  expect tab.value("Rows in the sample") == "56"
  expect texts(tab, ".problems li")
    .has("Line 50 \{balance} needs 10 characters and has 9. {advice}")

  write(tab, example.replace(">9 >10", ">8 >10"))
  expect texts(tab, ".problems li")
    == ["Line 53 \{subtotal} needs 9 characters and has 8. {advice}"]
  expect tab.is_visible("The draft can't be counted")
  tab.click("Review the change")
  expect tab.is_disabled("Approve")
}

test "two tabs follow each other's edits" {
  set_time_limit(120s)
  (first, second) = (open_page(), open_page())
  write(first, "[notice]\nOne\n{small_source}")
  expect texts(second, "[data-kind=notice]") == ["One"]
  write(second, "[notice]\nTwo\n{small_source}")
  expect first.value("Template") == "[notice]\nTwo\n{small_source}"
  expect texts(first, "[data-kind=notice]") == ["Two"]
}

test "editing goes on when the browser can't save" {
  set_time_limit(120s)
  tab = open_page()
  tab.set_storage_full(true)
  write(tab, "[notice]\nUnsaved\n{small_source}")
  expect texts(tab, "[data-kind=notice]") == ["Unsaved"]
}

test "the caret's band is found past hidden characters, as the parser reads them" {
  set_time_limit(120s)

  // The caret is on an empty line, so it's in the band above.
  tab = open_page()
  write(tab, "{small_source}\n[notice]\nHello\n\u{ad}\u{a0}\n\u{ad}")
  tab.press_in("Template", "ctrl+end")
  expect texts(tab, "#line-price code") == ["[notice]"]
  expect texts(tab, "[data-kind=notice] .line") == ["Hello"]
}
