import test_tabs { BrowserTab, css, wait }
import ../helpers { small_source }
import ../page_helpers { open_page, open_uncounted, texts, write }
import ../template/template { BandKind }

with test_tabs

// Whether the stripe is on the screen, and starts at the line that has this text.
fn is_stripe_at(tab: BrowserTab, text: Str) -> Bool {
  stripe = tab.bounding_box(css("#selected-band"))
  line = tab.bounding_box(css(".code-line", text: text))
  (stripe.y - line.y).abs() < 1.0 and 0.0 < stripe.y and stripe.y + stripe.height < 900.0
}

test "clicking a band scrolls to its definition, where typing changes it" {
  set_time_limit(120s)
  tab = open_page()
  tab.click(css("[data-kind=footer]"))
  expect is_stripe_at(tab, "[footer]")
  tab.press("9")
  wait(1s)
  expect texts(tab, "[data-kind=footer]")[0].ends_with("005678909")
}

test "a definition is found even after a long line has scrolled the editor sideways" {
  set_time_limit(120s)
  tab = open_page()
  tab.click(css("[data-kind=notice]"))
  tab.paste("Template", " and more".repeat(20))
  tab.press(".")
  wait(1s)
  expect tab.bounding_box("Template").x < 0.0
  tab.click(css("#page-2 [data-kind=brought]"))
  expect is_stripe_at(tab, "[brought forward]") and tab.bounding_box("Template").x >= 0.0
}

test "the right notice is found, even while the pages are out of date" {
  set_time_limit(120s)
  tab = open_page()
  notices = "[notice]\nFirst\n[NOTICE]\nSecond"
  write(tab, "{small_source}\n{notices}")
  write(tab, "[first header]\n\{oops}\n{small_source}\n{notices}")
  tab.click(css(".band", text: "Second"))
  expect is_stripe_at(tab, "[NOTICE]")
}

test "the right notice is found, even if a draft with a mistake has a new one before it" {
  set_time_limit(120s)
  tab = open_page()
  notices = "[notice]\nFirst\n[NOTICE]\nSecond"
  write(tab, "{small_source}\n{notices}")
  write(tab, "{small_source}\n[notice]\n\{oops}\n{notices}")
  expect texts(tab, ".band.selected") == ["Second"]
  tab.click(css("[data-kind=footer]"))
  tab.click(css(".band", text: "Second"))
  expect is_stripe_at(tab, "[NOTICE]") and texts(tab, ".band.selected") == ["Second"]
}

// Each word is a notice. A # in it stands for a line's end.
fn with_notices(words: Str) -> Text {
  small_source + words.words().list().map(it => "\n[notice]\n.\n{it.replace("#", "\n")}").join("")
}

test "however the notices have been edited since, a click finds its own or none" {
  set_time_limit(120s)
  tab = open_page()
  tab.type("Rows in the sample", "0")
  write(tab, with_notices("A B C"))
  for now in ["New A B C", "C A B", "B C", "A C", `New A B#{oops} C`, "C#More B A"] {
    source = "{with_notices(now)}\n[oops]"
    write(tab, source)
    for wording in ["A", "B", "C"] {
      tab.click(css(".band", text: wording))
      if source.lines().find(wording) is some(index) {
        heading = tab.bounding_boxes(css(".code-line"))[index - 2]
        expect (tab.bounding_box(css("#selected-band")).y - heading.y).abs() < 1.0
        expect texts(tab, ".band.selected") == [wording]
      } else {
        expect tab.count(css("#selected-band")) == 0
      }
    }
  }
}

test "the band that the caret is in is picked out on the paper" {
  set_time_limit(120s)
  tab = open_page()
  write(tab, "{small_source}\n[notice]\n£££££ 😀\n[notice]\nSecond")
  expect texts(tab, ".band.selected") == ["Second"]
  tab.press("enter")
  expect texts(tab, ".band.selected") == ["Second"]
  tab.press("up")
  tab.press("up")
  tab.press("up")
  expect texts(tab, ".band.selected") == ["£££££ 😀"]
}

test "on a phone, clicking an approved band brings its definition onto the screen" {
  set_time_limit(120s)
  tab = open_page()
  tab.resize(390, 800)
  tab.click("Approved")
  tab.click(css("[data-kind=footer]"))
  expect 0.0 < tab.bounding_box(css("#approved-source .code-line", text: "[footer]")).y < 780.0
}

test "a definition comes into sight in either version, whether the panes are stacked or not" {
  set_time_limit(120s)
  (version, box) = each(("Draft", ".source"), ("Approved", ".read-only"))
  tab = open_page()
  tab.click(version)
  for (width, height) in [(1440, 900), (820, 600)] {
    tab.resize(width, height)
    for kind in [BandKind.page_footer, :notice, :brought] {
      tab.click(css("#page-2 [data-kind={kind.name}]"))
      frame = tab.bounding_box(css(box))
      line = tab.bounding_box(css("{box} .code-line", text: "[{kind.label}]"))
      expect line.y >= max(0.0, frame.y)
      expect line.y + line.height <= min(F64(height), frame.y + frame.height)
    }
  }
}

// This goes by the capitals, which stand a fraction of a pixel low to leave room for taller
// letters.
test "the words on a bar are in its middle, at any size" {
  set_time_limit(120s)
  tab = open_uncounted()
  for width in [360, 820, 1024, 1100, 1280, 1366, 1440, 1920, 2560] {
    tab.resize(width, 800)
    for _ in ["small", "enlarged"] {
      (bars, words) = (tab.bounding_boxes(css(".bar-line")), tab.bounding_boxes(css(".on-bar")))
      expect bars.size == 3 and words.size == 3
      for at, bar in bars {
        expect bar.y < words[at].y and words[at].y + words[at].height < bar.y + bar.height
        expect (words[at].y + words[at].height / 2.0 - bar.y - bar.height / 2.0).abs() < 0.75
      }

      tab.press("z")
    }
  }
}
