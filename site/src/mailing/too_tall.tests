import ../helpers { small_source }
import ../starter { example_source }
import ./run_helpers { problem_with, try_source }
import ./samples { make_samples }

test "a band that fits on no page is named" {
  expect problem_with("[notice]\n{".\n".repeat(6)}{small_source}") == "none"
  expect problem_with("[notice]\n{".\n".repeat(7)}{small_source}")
    == "1: This [notice] band doesn't fit under a page's header"
  expect problem_with(small_source.replace("[group]\n", "[group]\n{".\n".repeat(6)}"))
    == "8: This [group] band, with its first row, doesn't fit under a page's header"
  expect problem_with("\n[first header]\n{".\n".repeat(9)}{small_source}")
    == "2: What frames the page leaves no room for anything else"
}

test "a header that's too tall isn't blamed on a notice of one line" {
  tall = small_source.replace("[header]\n", "[header]\n{".\n".repeat(10)}")
  expect problem_with("{tall}\n[first header]\n{".\n".repeat(5)}[notice]\n.")
    == "4: What frames the page leaves no room for anything else"
}

// With two digits, each of the page footer's three lines wraps, and it's taller than the notice.
test "a band that only a second digit makes too tall is the one that's named" {
  foot = "{"x".repeat(28)} \{pages}\n".repeat(3)
  source = small_source.replace(`Page {page} of {pages}`, foot)
  full_page = "\n[notice]\n.\n.\n.\n."
  expect problem_with(source + full_page.repeat(8)) == "none"
  expect problem_with(source + full_page.repeat(9))
    == "20: What frames the page leaves no room for anything else"
}

test "whichever band is made too tall is the one that's pointed to" {
  heading = "[{each(BandKind.all.filter(it => it != :optional_notice)).label}]"
  source = example_source.replace(heading, heading + "\n.".repeat(each(48, 54, 200)))
  expect try_source(source, make_samples(1)) is :refused([problem])
    and problem.line is some(line)
    and source.lines()[line - 1] == heading
}
