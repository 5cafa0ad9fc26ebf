// These press real keys, since the browser has an Undo of its own that mustn't reach the draft.
import json
import random
import test_tabs { BrowserTab, css, wait }
import ../page_helpers { choose_file, flat_source, open_page, review, texts }

with test_tabs

fn delete_last_line(tab: BrowserTab) {
  for key in ["ctrl+end", "shift+up", "backspace"] { tab.press_in("Template", key) }
}

fn paste_over(tab: BrowserTab, source: Str) {
  tab.press_in("Template", "ctrl+a")
  tab.paste("Template", source)
}

fn start_over(tab: BrowserTab) {
  tab.click("Start over")
  tab.click("Go back")
}

fn undo_and_count(tab: BrowserTab) {
  tab.press("ctrl+z")
  wait(1s)
}

test "Undo after discarding doesn't add a deleted line to the approved text" {
  set_time_limit(120s)
  tab = open_page()
  delete_last_line(tab)
  review(tab, "Discard the draft")
  undo_and_count(tab)
  expect tab.value("Template").count("Harrow & Finch Ltd >>") == 1
  expect tab.is_visible("No changes yet")
}

test "Undo after starting over doesn't add a deleted line to the example" {
  set_time_limit(120s)
  tab = open_page()
  delete_last_line(tab)
  start_over(tab)
  undo_and_count(tab)
  expect texts(tab, ".headline") == ["+3,087 sheets"]
}

test "Undo after opening a file doesn't add a deleted line to it" {
  set_time_limit(120s)
  tab = open_page()
  delete_last_line(tab)
  choose_file(tab, "{flat_source}\n")
  tab.click("Replace")
  undo_and_count(tab)
  expect tab.value("Template") == "{flat_source}\n"
}

test "Undo after discarding a pasted template doesn't put one template under another" {
  set_time_limit(120s)
  tab = open_page()
  paste_over(tab, flat_source)
  review(tab, "Discard the draft")
  undo_and_count(tab)
  expect texts(tab, ".problems li") == [] and tab.is_visible("No changes yet")
}

type Edit = deleted_line | typed_letter | new_line | indent | pasted_template

fn Edit.make(self, tab: BrowserTab) {
  match self {
    :deleted_line => delete_last_line(tab)
    :typed_letter => for key in ["ctrl+home", "x"] { tab.press_in("Template", key) }
    :new_line => for key in ["ctrl+home", "end", "enter"] { tab.press_in("Template", key) }
    :indent => for key in ["ctrl+home", "tab"] { tab.press_in("Template", key) }
    :pasted_template => paste_over(tab, "{flat_source}\n")
  }
}

type Replacement = discarded | started_over | opened | mended | from_another_tab

fn Replacement.make(self, tab: BrowserTab) {
  match self {
    :discarded => review(tab, "Discard the draft")
    :started_over => start_over(tab)
    :opened => choose_file(tab, "# Opened\n{flat_source}\n")
    :mended => tab.click("Mend it as the draft")
    :from_another_tab => tab.store(:local, "draft", json.encode("# Theirs\n{flat_source}\n"))
  }

  if self is :opened | :mended { tab.click("Replace") }
}

// Its approved template has a mistake, so that it can be mended as the draft.
fn open_with_mistake() -> BrowserTab {
  open_page(saved: [("approved", json.encode("{flat_source}\n\{oops}\n"))])
}

test "however the draft is replaced, Undo and Redo only give a text that it had" {
  set_time_limit(300s)
  replacement = each(Replacement.all)
  tab = open_with_mistake()
  for nth, change in Edit.all {
    var had: List<Text> = [tab.value("Template")]
    change.make(tab)
    had.push(tab.value("Template"))

    // The editor is hidden while the approved template is on show.
    if nth % 2 == 1 { tab.click("Approved") }
    replacement.make(tab)
    tab.click("Draft")
    had.push(tab.value("Template"))
    expect had[0] != had[1] and had[1] != had[2]

    // The second time, there's new typing to undo first.
    for keys in [["ctrl+z", "ctrl+z", "ctrl+shift+z", "ctrl+shift+z"]; 2] {
      for key in keys {
        tab.press_in("Template", key)
        expect had.has(tab.value("Template"))
      }

      expect tab.stored(:local, "draft") == json.encode(tab.value("Template"))
      Edit.typed_letter.make(tab)
      had.push(tab.value("Template"))
    }
  }
}

test "typing can be undone and redone, even after a look at the approved template" {
  set_time_limit(300s)
  tab = open_page()
  review(tab, "Discard the draft")
  for change in Edit.all {
    before = tab.value("Template")
    change.make(tab)
    after = tab.value("Template")
    wait(1s)
    tab.click("Approved")
    tab.click("Draft")
    tab.press_in("Template", "ctrl+z")
    expect tab.value("Template") == before and before != after
    tab.press("ctrl+shift+z")
    expect tab.value("Template") == after
    expect tab.stored(:local, "draft") == json.encode(after)
  }
}

test "Undo and Redo on the Approved tab don't type a letter twice" {
  set_time_limit(120s)
  tab = open_page()
  Edit.typed_letter.make(tab)
  typed = tab.value("Template")
  tab.click("Approved")
  tab.press("ctrl+z")
  tab.click("Draft")
  tab.press("ctrl+shift+z")
  expect tab.value("Template") == typed
}

const editing_keys = [
  "x", "enter", "backspace", "delete", "tab", "shift+up", "left", "ctrl+a", "ctrl+home", "ctrl+end",
]

test "whatever has been done to the draft, Undo and Redo only give a text that it had" {
  set_time_limit(300s)
  tab = open_page()
  var dice = random.new(1), had: List<Text> = [tab.value("Template")]
  for round in 0..25 {
    for _ in 0..4 {
      match dice.below(16) {
        0 => tab.store(:local, "draft", json.encode("# Theirs, {round}\n{flat_source}\n"))
        1 | 2 => tab.paste("Template", "Pasted\n{round}\n")
        else => tab.press_in("Template", editing_keys[dice.below(editing_keys.size)])
      }

      had.push(tab.value("Template"))
    }

    for key in ["ctrl+z", "ctrl+z", "ctrl+shift+z", "ctrl+y"] {
      tab.press(key)
      expect had.has(tab.value("Template"))
    }
  }
}

test "the editor keeps the focus when another tab replaces the draft, but doesn't take it" {
  set_time_limit(120s)
  (first, second) = (open_page(), open_page())
  first.focus("Template")
  delete_last_line(second)
  expect first.value("Template") == second.value("Template") and first.is_focused("Template")

  first.focus("Guide")
  delete_last_line(second)
  expect first.value("Template") == second.value("Template") and first.is_focused("Guide")
}

test "Undo takes back a run of typing, and shows the caret where that began" {
  set_time_limit(120s)
  tab = open_page()
  example = tab.value("Template")
  for key in ["ctrl+end", "up", "end", "a", "b", "enter", "c", "ctrl+home"] {
    tab.press_in("Template", key)
  }

  expect tab.bounding_box(css("#source")).y > 0.0
  tab.press("ctrl+z")
  expect tab.value("Template") == example and tab.bounding_box(css("#source")).y < 0.0
  tab.press("x")
  expect tab.value("Template") == "{example.trim_end()}x\n"
}

// A key in a dialog isn't heard by the page, so it runs the browser's own Undo, as its menus do.
test "Undo in a dialog leaves the draft alone, and loses none of its steps" {
  set_time_limit(120s)
  tab = open_page()
  example = tab.value("Template")
  delete_last_line(tab)
  shorter = tab.value("Template")
  tab.click("Review the change")
  tab.press("ctrl+z")
  tab.click("Keep editing")
  expect tab.value("Template") == shorter
  tab.press("ctrl+z")
  expect tab.value("Template") == example
}

test "Undo in Settings takes back what was typed there, and leaves the draft alone" {
  set_time_limit(120s)
  tab = open_page()
  delete_last_line(tab)
  shorter = tab.value("Template")
  tab.click("Settings")
  for key in ["end", "7"] { tab.press_in("Customers", key) }
  expect tab.value("Customers") == "2500007"
  for _ in 0..3 { tab.press("ctrl+z") }
  expect tab.value("Customers") == "250000"
  expect tab.value("Template") == shorter and not shorter.contains("Harrow & Finch Ltd")
}

test "an edit can still be undone and redone once it's been approved" {
  set_time_limit(120s)
  tab = open_page()
  example = tab.value("Template")
  delete_last_line(tab)
  wait(1s)
  review(tab, "Approve")
  undo_and_count(tab)
  expect tab.value("Template") == example and texts(tab, ".headline") == ["+6,580 sheets"]
  tab.press("ctrl+y")
  expect tab.is_visible("No changes yet")
}
