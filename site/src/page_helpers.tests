import json
import test_tabs { BrowserTab, css, open_blank_tab, wait }
import ./template/template { BandKind }

// Opens the page with these values already saved, and doesn't wait for its counts.
pub fn open_uncounted(saved: [(Str, Str)] = []) -> BrowserTab {
  tab = open_blank_tab()
  tab.resize(1440, 900)
  for (key, value) in saved { tab.store(:local, key, value) }
  tab.visit("/")
  tab
}

pub fn open_page(saved: [(Str, Str)] = []) -> BrowserTab {
  tab = open_uncounted(saved: saved)
  wait_for_counts()
  tab
}

// A draft's count starts after 600 ms, and takes 10 ms in a test. The price of a line comes later.
pub fn wait_for_counts() { wait(650ms) }

// Replaces the draft, and waits for it to be read and counted.
pub fn write(tab: BrowserTab, source: Str) {
  tab.type("Template", "")
  tab.paste("Template", source)
  wait(200ms)
  wait_for_counts()
}

// Opens the first visit's draft, and changes some of its wording.
pub fn open_with(wording: Str, changed: Str) -> BrowserTab {
  tab = open_page()
  write(tab, tab.value("Template").replace(wording, changed))
  tab
}

// Puts these lines first under the draft's [page].
pub fn add_settings(tab: BrowserTab, settings: Str) {
  write(tab, tab.value("Template").replace("[page]\n", "[page]\n{settings}\n"))
}

// `source` without the band of this kind, which has to end at an empty line.
pub fn without_band(source: Str, kind: BandKind) -> Text {
  (before, some(rest)) = source.cut_text("[{kind.label}]\n") else panic("it has that band")
  before + (rest.cut_text("\n\n").1 else panic("an empty line follows"))
}

// `decision` is one of the review's buttons.
pub fn review(tab: BrowserTab, decision: Str) {
  tab.click("Review the change")
  tab.click(decision)
}

// Gives Open a file, which may then ask whether to replace the draft.
pub fn choose_file(tab: BrowserTab, contents: [u8]) {
  tab.add_file("mine.txt", "text/plain", contents)
  tab.type(css("input[type=file]"), "mine.txt")
  wait(1s)
}

pub fn texts(tab: BrowserTab, selector: Str) -> List<Text> { tab.texts(css(selector)) }

pub fn rows_on_pages(tab: BrowserTab) -> List<Int> {
  List.filled_by(tab.count(css(".print")), at => tab.count(css("#page-{at + 1} [data-kind=row]")))
}

// This has no groups, and its rows never wrap. The first page holds six rows and the others hold
// five, or four and the footer.
pub const flat_source = [
  "[page]\nlines = 10",
  "[header]\n\{customer}\n---",
  "[brought forward]\nBrought \{balance}",
  "[row]\n\{amount}",
  "[carried forward]\nCarried \{balance}",
  "[footer]\n---\nPay \{closing}",
  "[page footer]\nPage \{page} of \{pages}",
].join("\n")

// A mailing that's small enough to work out by hand. A statement of n rows, from 6 up, takes
// 2 + (n - 6) / 5 pages, and the remainder is the number of rows on the last. A DL envelope holds
// two sheets and a C5 holds four. The ten customers have:
//
//     rows     15  23  30  37  44  53  63  77  96  134
//     pages     3   5   6   8   9  11  13  16  20   27
//     on last   4   2   4   1   3   2   2   1   0    3
//     sheets    2   3   3   4   5   6   7   8  10   14
pub fn open_small_mailing() -> BrowserTab {
  tab = open_page(saved: [("draft", json.encode(Text(flat_source)))])
  tab.click("Settings")
  tab.type("Customers", "10")
  tab.type("Most sheets in a DL", "2")
  tab.type("Most sheets in a C5", "4")
  tab.click("Save")
  tab
}
