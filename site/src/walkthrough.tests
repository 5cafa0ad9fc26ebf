// Follows "Try it" in README.md, and reads back every number that it gives.
import test_tabs { css, wait }
import ./page_helpers { open_page, review, texts, write }

with test_tabs

test "a notice is changed, costed, looked at, and then approved or discarded" {
  set_time_limit(120s)
  (decision, sheets) = each(("Approve", "370,238"), ("Discard the draft", "364,268"))
  tab = open_page()
  expect texts(tab, ".headline") == ["+3,087 sheets"]
  expect tab.has_text(css("#page-2 [data-kind=notice]"), "Changes to our deliveries")
  tab.click(css("#page-2 [data-kind=notice]"))
  tab.press("enter")
  tab.paste("Template", "We are closed on 3 May.")
  wait(2s)
  expect texts(tab, ".impact :is(.headline, li)")[..2]
    == ["+5,970 sheets", "Paper and postage +£1,213.65"]
  expect texts(tab, "#sheets, #cost") == ["370,238", "£203,777.70"]
  expect texts(tab, "#line-price b") == ["+2,608 sheets, +£616.20"]

  tab.click("Only a footer on the last page 27,305")
  expect texts(tab, ".sample-bar h2") == ["Old Mill Bistro"]
  expect texts(tab, "#page-3 .flag") == ["Only a footer on the last page"]

  review(tab, decision)
  wait(1s)
  expect tab.is_visible("No changes yet") and texts(tab, "#sheets") == [sheets]
}

const small_template = """
  [page]
  lines = 40
  width = 48
  columns = 6 * >10

  [header]
  * \{customer} >> Page \{page} of \{pages}
  ---

  [brought forward]
  * | | Brought forward | \{balance}

  [group]
  * \{group}

  [row]
  | \{date} | \{description} | \{amount}

  [subtotal]
  * | | \{group} total | \{subtotal}

  [carried forward]
  * | | Carried forward | \{balance}

  [notice]
  Thank you for your order.

  [footer]
  ---
  Owed from last month >> \{opening}
  * To pay >> \{closing}
  """

test "the small template can be pasted in as it stands" {
  set_time_limit(120s)
  tab = open_page()
  write(tab, small_template)
  expect texts(tab, "#sheets, #cost") == ["377,396", "£208,495.77"]
  expect texts(tab, ".out-of-date, .problems") == []
}
