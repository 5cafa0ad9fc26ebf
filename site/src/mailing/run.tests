import ../helpers { listed_briefly, plain_statement, small_source, template_of }

fn sheet_counts(more: Str) -> List<Int> {
  samples = [0, 6, 12, 5].map(rows => plain_statement(rows))
  run_samples(template_of([small_source, more]), samples).outcomes.map(it => Int(it.sheets.size))
}

fn problem_with(source: Str) -> Text {
  _ = run_samples(template_of([source]), [plain_statement(1)]) catch refusal {
    [problem] =
      listed_briefly(refusal.problems()) else panic("a band that doesn't fit is reported alone")
    return problem
  }

  "none"
}

test "each sample gets its own sheets" {
  expect sheet_counts("[page]\nsides = 1") == [1, 2, 3, 1]
  expect sheet_counts("[page]\nsides = 2") == [1, 1, 2, 1]
}

test "a band that fits on no page is named" {
  expect problem_with("[notice]\n{".\n".repeat(6)}{small_source}") == "none"
  expect problem_with("[notice]\n{".\n".repeat(7)}{small_source}")
    == "1: This [notice] band doesn't fit under a page's header"
  expect problem_with(small_source.replace("[group]\n", "[group]\n{".\n".repeat(6)}"))
    == "8: This [group] band, with its first row, doesn't fit under a page's header"
  expect problem_with("\n[first header]\n{".\n".repeat(9)}{small_source}")
    == "2: What frames the page leaves no room for anything else"
}

test "a header that's too tall isn't blamed on a notice of one line" {
  tall = small_source.replace("[header]\n", "[header]\n{".\n".repeat(10)}")
  expect problem_with("{tall}\n[first header]\n{".\n".repeat(5)}[notice]\n.")
    == "4: What frames the page leaves no room for anything else"
}

test "one sample's wide figure refuses the run, wherever that sample comes" {
  template = template_of([small_source, "[page]\ncolumns = 5\n[notice]\n| \{closing}"])
  var samples = List.filled(3, plain_statement(9))
  expect run_samples(template, samples).outcomes.size == 3
  samples[each(0..3)] = plain_statement(10)
  expect run_samples(template, samples) fails Refusal.too_narrow(_)
}

// A fourth digit would wrap the page's foot, and push it off the paper.
test "a statement can have 999 pages, and no more" {
  source = small_source.replace(`Page {page} of {pages}`, "{"x".repeat(26)} \{pages}")
  full_page = "\n[notice]\n.\n.\n.\n."
  expect problem_with(source + full_page.repeat(999)) == "none"
  expect problem_with(source + full_page.repeat(1000))
    == "0: A statement would have more than 999 pages"
}

// With two digits, each of the page footer's three lines wraps, and it's taller than the notice.
test "a band that only a second digit makes too tall is the one that's named" {
  foot = "{"x".repeat(28)} \{pages}\n".repeat(3)
  source = small_source.replace(`Page {page} of {pages}`, foot)
  full_page = "\n[notice]\n.\n.\n.\n."
  expect problem_with(source + full_page.repeat(8)) == "none"
  expect problem_with(source + full_page.repeat(9))
    == "20: What frames the page leaves no room for anything else"
}
