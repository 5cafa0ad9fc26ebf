import test_tabs { css, wait }
import ../page_helpers { flat_source, open_page, open_small_mailing, texts, without_band, write }

with test_tabs

// A line in the footer adds a page at 15 rows, which has a side to spare, and a sheet at 30.
test "the price of a line follows the band and the settings" {
  set_time_limit(120s)
  tab = open_small_mailing()
  tab.click(css("[data-kind=footer]"))
  wait(1s)
  expect texts(tab, "#line-price") == ["One more line in [footer] +1 sheet, +£0.04"]

  tab.click("Settings")
  tab.type("Each printed sheet (£)", "0.5")
  tab.click("Save")
  wait(1s)
  expect texts(tab, "#line-price b") == ["+1 sheet, +£0.50"]
}

test "the forecast for the approved notice is what the draft's extra line costs" {
  set_time_limit(120s)
  tab = open_page()
  tab.click("Approved")
  wait(1s)
  expect texts(tab, "#line-price b")[0].starts_with("{texts(tab, ".headline")[0]}, +£")
}

test "a band that already fills a page has no room for a line" {
  set_time_limit(120s)
  tab = open_page()
  write(tab, "{flat_source}\n[notice]\n1\n2\n3\n4\n5")
  wait(1s)
  expect texts(tab, "#line-price b") == ["Wouldn't fit on the page"]
}

test "a line in an optional notice is priced in the customers who would lose it" {
  set_time_limit(120s)
  tab = open_page()
  write(tab, tab.value("Template").replace("[notice]", "[optional notice]"))
  tab.click(css("#optional-notices button"))
  wait(1s)
  expect texts(tab, "#line-price")
    == ["One more line in [optional notice] 2,883 fewer would get it"]

  tab.click("Settings")
  tab.type("Customers", "1")
  tab.click("Save")
  expect texts(tab, "#line-price b") == ["No fewer would get it"]
}

// Four lines share a page with the footer. Six customers have a blank back for that, and one has
// the footer alone already. Five lines need a page of their own, and six fit on none.
test "a line can lose an optional notice all its customers, but never makes it a mistake" {
  set_time_limit(120s)
  tab = open_small_mailing()
  for (lines, customers, price) in [(4, "7", "7 fewer"), (5, "0", "No fewer")] {
    write(tab, "{flat_source}\n[optional notice]{"\nx".repeat(lines)}")
    wait(1s)
    expect texts(tab, "#optional-notices b") == [customers]
    expect texts(tab, "#line-price b") == ["{price} would get it"]
  }
}

test "a group band that stands in for a repeated heading is priced as itself" {
  set_time_limit(120s)
  tab = open_page()
  write(tab, without_band(tab.value("Template"), :continued))
  expect texts(tab, "#sheets") == ["367,355"]
  expect texts(tab, "#page-2 [data-kind=brought] + .band") == ["Bakery"]
  tab.click(css("#page-2 [data-kind=brought] + .band"))
  wait(1s)
  expect texts(tab, "#line-price") == ["One more line in [group] +18,060 sheets, +£4,370.40"]
}
