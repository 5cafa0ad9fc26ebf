import test_tabs
import ../page_helpers { flat_source, open_page, open_small_mailing, texts, write }

with test_tabs

// With the approved template, no statement takes more than two sheets.
test "the sheets are counted by envelope size" {
  tab = open_small_mailing()
  expect texts(tab, "#sheets, #cost") == ["62", "£13.63"]
  expect texts(tab, "#envelopes td").join(" ") == "DL 1 −9 2 C5 3 +3 10 C4 6 +6 50"

  write(tab, "{flat_source}\n[page]\nsides = 1")
  expect texts(tab, "#sheets") == ["118"]
}

test "each price counts toward the cost, and is kept after a reload" {
  tab = open_small_mailing()
  tab.click("Settings")
  tab.type("DL postage (£)", "1")
  tab.type("C5 postage (£)", "10")
  tab.type("C4 postage (£)", "100")
  tab.type("Each printed sheet (£)", "0.01")
  tab.click("Save")
  tab.reload()
  expect texts(tab, "#cost") == ["£631.62"]
}

test "a setting that's out of range or blank isn't saved, and Cancel forgets the rest" {
  tab = open_page()
  tab.click("Settings")
  tab.type("Customers", "7")
  for mistake in ["181", ""] {
    tab.type("Commonest row count", mistake)
    tab.click("Save")
    expect tab.is_visible("Cancel")
  }

  tab.click("Cancel")
  expect tab.is_visible("Mailing of 250,000")
  tab.click("Settings")
  expect tab.value("Customers") == "250000"
}

test "the first visit's draft is counted with every figure on one line" {
  tab = open_page()
  expect texts(tab, "#sheets, #cost") == ["370,787", "£203,698.05"]
  expect texts(tab, "#envelopes td:nth-child(2)") == ["141,613", "95,987", "12,400"]
  expect texts(tab, ".impact :is(.headline, li)")[..2]
    == ["+6,174 sheets", "Paper and postage +£1,320.75"]
}
