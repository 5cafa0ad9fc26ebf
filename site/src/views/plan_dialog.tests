import test_tabs { css }
import ../page_helpers { open_page, texts }

with test_tabs

test "too many customers are refused with words that give the limit" {
  tab = open_page()
  tab.click("Settings")
  tab.type("Customers", "20000000")
  tab.click("Save")
  expect tab.has_text(css("dialog form"), "from 1 to 10,000,000")
  tab.click("Cancel")
  expect texts(tab, ".totals h2") == ["Mailing of 250,000"]
}
