import test_tabs { BrowserTab, css }
import ../page_helpers { flat_source, open_page, open_small_mailing, review, texts, write }

with test_tabs

test "the bars show who gets which envelope, and who gains a sheet" {
  set_time_limit(120s)
  tab = open_small_mailing()
  review(tab, "Approve")

  // Four pages hold up to 20 rows, and eight hold up to 40.
  expect ["dl", "c5", "c4"].map(size => tab.count(css(".bar.in-{size}"))) == [21, 20, 140]
  heights = [14, 15, 16].map(rows => tab.attribute(css(".bar[x='{rows}']"), "height") else "")
  expect heights == ["0", "100", "0"]

  // One line tips over a full last page, which is on a back at 10, 20, 30 rows and so on.
  write(tab, "{flat_source}\n[notice]\nOne")
  expect tab.count(css(".bar.gains")) == 18 and tab.count(css(".bar.loses")) == 0
  expect tab.count(css(".glow.gains[x$='0']")) == 18

  tab.type("Rows in the sample", "20")
  expect texts(tab, "#sample-facts") == ["20 rows · 5 pages · 3 sheets in a C5 · 0 customers"]
  expect texts(tab, ".sample-bar .badge") == ["+1 sheet"]
}

test "a click picks the bar that's under it" {
  set_time_limit(120s)
  tab = open_page()
  width = tab.bounding_box(css(".plot svg")).width
  for rows in [0, 7, 150, 180] {
    tab.point_at("Rows in the sample", (F64(rows) + 0.5) * width / 181.0, 20.0)
    tab.pointer_down()
    tab.pointer_up()
    expect tab.count(css("[data-kind=row]")) == rows
  }

  expect tab.is_disabled("Longer statement")
}

// On the bell curve, 60 rows are exp(-ln(61 / 31)²) times as common as 30, which is 63%.
test "each bar stands on the axis, and is as tall as its share of the customers" {
  set_time_limit(120s)
  tab = open_page()
  tallest = tab.bounding_box(css("g[data-rows='30']"))
  other = tab.bounding_box(css("g[data-rows='60']"))
  expect (100.0 * other.height / tallest.height).round() == 63.0
  expect (other.y + other.height - tallest.y - tallest.height).abs() < 0.1
}

// Each color in a bar, from the bottom up, with the number of its `customers` that it stands for.
fn parts_of(tab: BrowserTab, rows: Int, customers: Int) -> List<(Text, Int)> {
  bar = "g[data-rows='{rows}']"
  whole = tab.bounding_box(css(bar))
  var parts = List<(Text, Int)>(), bottom = whole.y + whole.height
  for color in ["in-dl", "in-c5", "in-c4", "loses", "gains"] {
    if tab.count(css("{bar} .{color}")) == 0 { continue }
    part = tab.bounding_box(css("{bar} .{color}"))
    expect (part.y + part.height - bottom).abs() < 0.01
    bottom = part.y
    parts.push((color, (F64(customers) * part.height / whole.height).round().to_int() else -1))
  }

  parts
}

test "a bar is coloured in proportion to its customers" {
  set_time_limit(120s)
  tab = open_page()
  expect parts_of(tab, 56, 2_538) == [("in-dl", 1_523), ("in-c5", 761), ("gains", 254)]

  // Taking the line out again saves the same customers a sheet.
  approved = tab.value("Template").replace("Thank you for your continued custom.\n", "")
  review(tab, "Approve")
  write(tab, approved)
  expect parts_of(tab, 56, 2_538) == [("in-dl", 1_523), ("in-c5", 761), ("loses", 254)]
  expect texts(tab, ".chart li") == ["DL", "C5", "C4", "Fewer sheets"]
}
