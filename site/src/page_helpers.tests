import test_tabs { BrowserTab, css, open_tab, wait }

pub fn open_page() -> BrowserTab {
  tab = open_tab("/")
  tab.resize(1440, 900)
  tab
}

// Replaces the draft, and waits for it to be tried.
pub fn write(tab: BrowserTab, source: Str) {
  tab.type("Template", "")
  tab.paste("Template", source)
  wait(1s)
}

pub fn texts(tab: BrowserTab, selector: Str) -> List<Text> { tab.texts(css(selector)) }

// This has no groups, and its rows never wrap. The first page holds six rows and the others hold
// five, or four and the footer.
pub const flat_source = [
  "[page]\nlines = 10",
  "[header]\n\{customer}\n---",
  "[brought forward]\nBrought \{balance}",
  "[row]\n\{amount}",
  "[carried forward]\nCarried \{balance}",
  "[footer]\n---\nPay \{closing}",
  "[page footer]\nPage \{page} of \{pages}",
].join("\n")

// A mailing that's small enough to work out by hand. A statement of n rows, from 6 up, takes
// 2 + (n - 6) / 5 pages, and the remainder is the number of rows on the last. A DL envelope holds
// two sheets and a C5 holds five. The ten customers have:
//
//     rows     19  27  33  41  48  58  69  85  111  180
//     pages     4   6   7   9  10  12  14  17   23   36
//     on last   3   1   2   0   2   2   3   4    0    4
//     sheets    2   3   4   5   5   6   7   9   12   18
pub fn open_small_mailing() -> BrowserTab {
  tab = open_page()
  write(tab, flat_source)
  tab.click("Settings")
  tab.type("Customers", "10")
  tab.type("Most sheets in a DL", "2")
  tab.type("Most sheets in a C5", "5")
  tab.click("Save")
  tab
}
