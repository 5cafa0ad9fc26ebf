import test_tabs { css, open_tab }

with test_tabs

test "the guide lists the bands and the fields, and gives the rule for figures" {
  set_time_limit(120s)
  tab = open_tab("/")
  tab.click("Guide")
  terms = tab.texts(css(".terms dt"))
  expect terms.has("[group continued]") and terms.has("\{balance}")
  expect tab.has_text(css("#figure-rule"), "prints whole on one line")
  expect tab.has_text(
    css("#figure-rule"),
    `: {opening}, {closing}, {balance}, {page_total}, {subtotal}, {amount}.`,
  )
  expect tab.has_text(css("#figure-rule"), "the widest sum of any run")
  for_any_band = tab.texts(css(".guide section")).filter(it => it.contains("for any band"))[0]
  expect for_any_band.contains(`{page_total}`) and not for_any_band.contains(`{subtotal}`)
  tab.click("Close")
  expect tab.count(css(".terms")) == 0
}

test "the guide explains keeps and optional notices" {
  set_time_limit(120s)
  tab = open_tab("/")
  tab.click("Guide")
  terms = tab.texts(css(".terms dt"))
  expect terms.has("[optional notice]")
  expect terms.filter(it => it.starts_with("keep"))
    == ["keep heading = 2", "keep subtotal = 2", "keep footer = 2"]
  expect tab.has_text(css("#keep-rule"), "It's waived wherever")
  expect tab.has_text(css("#optional-rule"), "never adds a sheet")
}

test "the guide explains comments, pasted wording, settings, the first balance and Undo" {
  set_time_limit(120s)
  tab = open_tab("/")
  tab.click("Guide")
  expect tab.has_text(css(".guide"), "#1 is wording")
  expect tab.has_text(css("#pasting-rule"), "A soft hyphen is read as if it weren't there")
  expect tab.has_text(css("#setting-rule"), "Giving it again is a mistake")
  expect tab.has_text(css("#figure-rule"), `In [first header], {balance} is the opening balance`)
  expect tab.has_text(css("#undo-rule"), "only give a text that the draft had")
}

test "the guide gives each keep's range and default" {
  set_time_limit(120s)
  tab = open_tab("/")
  tab.click("Guide")
  expect tab.texts(css(".terms dd")).filter(it => it.starts_with("Holds")) == [
    "Holds a group's heading with its first rows: from 1 to 9, and 1 unless it's set. It doesn't apply to a repeated heading",
    "Holds a subtotal with its group's last rows: from 0 to 9, and 0 unless it's set",
    "Holds the footer with the statement's last rows and everything between: from 0 to 9, and 0 unless it's set",
  ]
}
