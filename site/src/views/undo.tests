// The editor's Undo and Redo are the browser's own, so these press real keys.
import test_tabs { BrowserTab, wait }
import ../page_helpers { choose_file, flat_source, open_page, texts }

with test_tabs

fn delete_last_line(tab: BrowserTab) {
  for key in ["ctrl+end", "shift+up", "backspace"] { tab.press_in("Template", key) }
}

fn paste_over(tab: BrowserTab, source: Str) {
  tab.press_in("Template", "ctrl+a")
  tab.paste("Template", source)
}

fn discard(tab: BrowserTab) {
  tab.click("Review the change")
  tab.click("Discard the draft")
}

fn start_over(tab: BrowserTab) {
  tab.click("Start over")
  tab.click("Go back")
}

fn undo_and_count(tab: BrowserTab) {
  tab.press("ctrl+z")
  wait(1s)
}

test "Undo after discarding doesn't add a deleted line to the approved text" {
  set_time_limit(120s)
  tab = open_page()
  delete_last_line(tab)
  discard(tab)
  undo_and_count(tab)
  expect tab.value("Template").count("Harrow & Finch Ltd >>") == 1
  expect tab.is_visible("No changes yet")
}

test "nor does it after starting over" {
  set_time_limit(120s)
  tab = open_page()
  delete_last_line(tab)
  start_over(tab)
  undo_and_count(tab)
  expect texts(tab, ".headline") == ["+3,087 sheets"]
}

test "nor does it add one to a file that's been opened" {
  set_time_limit(120s)
  tab = open_page()
  delete_last_line(tab)
  choose_file(tab, "{flat_source}\n")
  tab.click("Replace")
  undo_and_count(tab)
  expect tab.value("Template") == "{flat_source}\n"
}

test "Undo after discarding a pasted template doesn't put one template under another" {
  set_time_limit(120s)
  tab = open_page()
  paste_over(tab, flat_source)
  discard(tab)
  undo_and_count(tab)
  expect texts(tab, ".problems li") == [] and tab.is_visible("No changes yet")
}
