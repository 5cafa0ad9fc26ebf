import json
import test_tabs { BrowserTab, css, wait }
import ./page_helpers { open_page, review, texts, wait_for_counts, write }

with test_tabs

const mended = example_source.replace("Harrow & Finch", "Acme")
const too_narrow = mended.replace(">9 >10", ">8 >10")

fn open_saved(draft: Str, approved: Str) -> BrowserTab {
  open_page(saved: [("draft", json.encode(Text(draft))), ("approved", json.encode(Text(approved)))])
}

fn is_warned(tab: BrowserTab) -> Bool { tab.is_visible("The approved template has a mistake") }

test "a saved template that breaks a figure is kept, with a warning until it's mended" {
  set_time_limit(120s)
  tab = open_saved(too_narrow, too_narrow)
  expect tab.value("Template") == too_narrow
  expect texts(tab, ".problems li")[0]
    .starts_with(`Line 52 {subtotal} needs 9 characters and has 8.`)
  expect is_warned(tab) and tab.is_visible("The draft can't be counted")

  write(tab, mended)
  expect is_warned(tab) and tab.is_visible("The draft, against the example")
  expect texts(tab, "#approved-warning p")[0].starts_with(`Line 52: {subtotal} needs 9`)
  expect tab.has_text(css("#approved-warning"), "the draft is compared with the example")
  tab.click("Review the change")
  expect tab.has_text(css(".review"), "counted against the example")
  tab.click("Approve")
  expect not is_warned(tab) and tab.is_visible("No changes yet")
  tab.reload()
  wait_for_counts()
  expect not is_warned(tab) and tab.value("Template") == mended
}

test "whatever its mistake, each way to the approved text gives what was saved" {
  set_time_limit(120s)
  saved = each(too_narrow, "{mended}\{oops}", "{mended}[notice]\n{".\n".repeat(60)}")
  tab = open_saved(mended, saved)
  expect is_warned(tab)

  tab.click("Approved")
  expect tab.has_text(css("#approved-source"), "Acme")
  tab.click("Download")
  expect tab.downloads().map(file => file.body.utf8_lossy()) == [saved]

  tab.click("Draft")
  review(tab, "Discard the draft")
  tab.reload()
  wait_for_counts()
  expect tab.value("Template") == saved and is_warned(tab)
}

test "the approved text can be mended as the draft, once that's been confirmed" {
  set_time_limit(120s)
  tab = open_saved(first_draft, too_narrow)
  expect texts(tab, ".headline") == ["+3,087 sheets"]
  tab.click("Mend it as the draft")
  tab.click("Cancel")
  expect tab.value("Template") == first_draft

  tab.click("Mend it as the draft")
  tab.click("Replace")
  wait(1s)
  expect tab.value("Template") == too_narrow and tab.is_visible("Line 52")
  expect tab.is_visible("The draft has the same text, so mend it there.")
}

test "the warning goes when another tab approves a mended template" {
  set_time_limit(120s)
  (first, second) = (open_saved(mended, too_narrow), open_page())
  expect is_warned(second)
  review(first, "Approve")
  expect not is_warned(second)
}

test "saved text that's been cut short is shown, and isn't swapped for the example" {
  set_time_limit(120s)
  damaged = json.encode(Text(mended)).first_bytes(600)
  tab = open_page()
  tab.store(:local, "draft", damaged)
  tab.reload()
  expect tab.value("Template") == damaged and tab.is_visible("The draft can't be counted")
}

test "whatever form it's saved in, neither version is swapped for the example without a word" {
  set_time_limit(120s)
  tab = open_page()
  for saved in ["[notice]\nAcme", `"Acme`, `["Acme"]`, `{"text":"Acme"}`] {
    for key in ["draft", "approved"] { tab.store(:local, key, saved) }
    tab.reload()
    expect is_warned(tab) and tab.value("Template") == saved
    expect tab.is_visible("The draft has the same text, so mend it there.")
  }
}

test "a template that was approved with a setting given twice is kept, with a warning" {
  set_time_limit(120s)
  saved = mended.replace("sides = 2", "sides = 1\nsides = 2")
  tab = open_saved(saved, saved)
  expect is_warned(tab) and tab.value("Template") == saved
  expect texts(tab, "#approved-warning p")[0]
    .starts_with("Line 19: There's already a setting for sides")
}
