// The {balance} at the top of page 1, in [first header] or in a [header] that stands in for it.
import test_tabs { BrowserTab }
import ./helpers { listed, smallest_source, varied_samples }
import ./line_helpers { FigureLine }
import ./mailing/run_helpers { printed_lines, try_source }
import ./mailing/samples { make_samples }
import ./page_helpers { open_page, open_with, texts, without_band, write }
import ./rules/money { pounds }
import ./rules/printing { print_pages }
import ./rules/statement { Statement }

const narrow_header =
  "[page]\ncolumns = 9 12\n[first header]\n| \{balance} | b/f\{balance}\n{smallest_source}"

test "the first header's balance only has to fit as the opening one, and leaves no blank line" {
  opening = pounds(make_samples(1)[167].opening)
  expect printed_lines(narrow_header, 167, :first_header) == ["{opening} b/f{opening}"]
}

// The room that's kept for the widest balance runs on to a blank line.
test "a header that stands in on the first page keeps room for the widest balance" {
  source = narrow_header.replace("[first header]", "[header]").replace("9 12", "10 12")
  opening = pounds(make_samples(1)[167].opening)
  expect printed_lines(source, 167, :header)[..2] == ["{opening}  b/f{opening}", ""]
}

// Every line that's printed, and each page's spare lines, or else the mistakes.
fn outcome_of(source: Str, samples: [Statement]) -> List<Text> {
  match try_source(source, samples) {
    :refused(problems) => listed(problems)
    :ran(run) => List.filled_by(samples.size, at => {
      print_pages(run.template, samples[at], run.outcomes[at].layout)
        .map(page => {
          lines = page.bands.flat_map(band => band.lines.map(line => line.text))
          "{lines.join("\n")}\n{page.spare_lines} spare"
        })
        .join("\n")
    })
  }
}

// A mistake names the field as it was written, and that's all that may differ.
fn expect_same_as_opening(header: Str, rest: Str, samples: [Statement]) {
  (with_balance, with_opening) = (
    outcome_of("[first header]\n{header}\n{rest}", samples),
    outcome_of("[first header]\n{header.replace(`{balance}`, `{opening}`)}\n{rest}", samples),
  )
  expect with_balance.map(it => it.replace(`{balance}`, `{opening}`)) == with_opening
}

test "anywhere in the first header, the balance gives what the opening balance does" (
  line: FigureLine,
  spare: u8,
  size: u8,
) {
  header = FigureLine { ..line, kind: :first_header, sum: :balance }.text()
  page = "[page]\nlines = 20\nwidth = {30 + Int(spare) % 30}\ncolumns = * >{2 + Int(size) % 15}"
  expect_same_as_opening(header, "{page}\n{smallest_source}", varied_samples())
}

// With room for the widest balance, the header's four lines would be eight, and so the tallest.
test "a first page that's too full blames the same band with the balance as with the opening one" {
  header = List.filled(4, "{"x".repeat(18)} \{balance}").join("\n")
  rest = "[page]\nlines = 10\nwidth = 30\n[page footer]{"\n.".repeat(6)}\n{smallest_source}"
  expect_same_as_opening(header, rest, varied_samples()[4..])
}

const words = "Your balance at the start of this month, on 1 March, was"

test "the first header's balance stays on its line, and costs what the opening balance does"
    with test_tabs {
  set_time_limit(120s)
  field = each(`{opening}`, `{balance}`)
  tab = open_with("\{town}\n", "\{town}\n{words} {field}\n")
  expect texts(tab, "#page-1 [data-kind=first_header] .line").has("{words} £72.51")
  expect texts(tab, "#sheets, #cost") == ["371,238", "£204,091.05"]
}

// The first visit's draft with no [first header], and with these lines first in its [header].
fn open_with_stand_in(lines: Str) -> BrowserTab {
  tab = open_page()
  draft = without_band(tab.value("Template"), :first_header)
  write(tab, draft.replace("[header]\n", "[header]\n{lines}\n"))
  tab
}

test "a header that stands in moves its balance to the next line, at a price" with test_tabs {
  set_time_limit(120s)
  tab = open_with_stand_in("{words} \{balance}")
  expect texts(tab, "#page-1 .line")[..2] == [words, "£72.51"]
  expect texts(tab, "#sheets, #cost") == ["361,240", "£202,476.15"]

  write(tab, tab.value("Template").replace("{words} \{balance}", "{words} \{opening}"))
  expect texts(tab, "#sheets, #cost") == ["359,560", "£201,960.45"]
}

test "a header that stands in and fills the page is one mistake, on its own line" with test_tabs {
  set_time_limit(120s)
  tab = open_with_stand_in(List.filled(50, ".").join("\n"))
  line = 1 + (tab.value("Template").lines().find("[header]") else panic("it has a header"))
  expect texts(tab, ".problems li") == [
    "Line {line} What frames the page leaves no room for anything else. Shorten it, or give the page more lines.",
  ]
}
