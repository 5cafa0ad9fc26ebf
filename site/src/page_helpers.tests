import test_tabs { BrowserTab, css, open_tab, wait }

pub fn open_page() -> BrowserTab {
  tab = open_tab("/")
  tab.resize(1440, 900)
  tab
}

// Replaces the draft, and waits for it to be tried.
pub fn write(tab: BrowserTab, source: Str) {
  tab.type("Template", "")
  tab.paste("Template", source)
  wait(1s)
}

pub fn texts(tab: BrowserTab, selector: Str) -> List<Text> { tab.texts(css(selector)) }
