import test_tabs { wait }
import ../page_helpers { flat_source, open_page, open_small_mailing, texts, wait_for_counts, write }

with test_tabs

// With the approved template, no statement takes more than two sheets.
test "the sheets are counted by envelope size" {
  set_time_limit(120s)
  tab = open_small_mailing()
  expect texts(tab, "#sheets, #cost") == ["62", "£13.63"]
  expect texts(tab, "#envelopes td").join(" ") == "DL 1 −9 2 C5 3 +3 10 C4 6 +6 50"

  write(tab, "{flat_source}\n[page]\nsides = 1")
  expect texts(tab, "#sheets") == ["118"]
}

test "each price counts toward the cost, and is kept after a reload" {
  set_time_limit(120s)
  tab = open_small_mailing()
  tab.click("Settings")
  tab.type("DL postage (£)", "1")
  tab.type("C5 postage (£)", "10")
  tab.type("C4 postage (£)", "100")
  tab.type("Each printed sheet (£)", "0.01")
  tab.click("Save")
  tab.reload()
  wait_for_counts()
  expect texts(tab, "#cost") == ["£631.62"]
}

test "a setting that's out of range or blank isn't saved, and Cancel forgets the rest" {
  set_time_limit(120s)
  tab = open_page()
  tab.click("Settings")
  tab.type("Customers", "7")
  for mistake in ["181", ""] {
    tab.type("Commonest row count", mistake)
    tab.click("Save")
    expect tab.is_visible("Cancel")
  }

  tab.click("Cancel")
  expect tab.is_visible("Mailing of 250,000")
  tab.click("Settings")
  expect tab.value("Customers") == "250000"
}

test "the first visit's draft is counted on twenty samples of each length" {
  set_time_limit(120s)
  tab = open_page()
  expect texts(tab, "#sheets, #cost") == ["367,355", "£203,194.95"]
  expect texts(tab, "#envelopes td:nth-child(2)") == ["145,071", "92,503", "12,426"]
  expect texts(tab, ".impact :is(.headline, li)")[..2]
    == ["+3,087 sheets", "Paper and postage +£630.90"]
  expect texts(tab, "[data-case=footer_alone] b") == ["26,086"]

  wait(1s)
  expect texts(tab, "#line-price") == ["One more line in [notice] +2,883 sheets, +£582.75"]
  tab.click("Approved")
  expect texts(tab, "#sheets") == ["364,268"]
}

test "a small mailing is counted on the first samples of its own lengths" {
  set_time_limit(120s)
  tab = open_page()
  for (customers, totals, envelopes) in [("1", "1 £0.72", "1 0 0"), ("10", "14 £7.80", "6 4 0")] {
    tab.click("Settings")
    tab.type("Customers", customers)
    tab.click("Save")
    expect texts(tab, "#sheets, #cost").join(" ") == totals
    expect texts(tab, "#envelopes td:nth-child(2)").join(" ") == envelopes
  }
}
