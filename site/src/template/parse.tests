import test_tabs
import ../helpers { problems_in, smallest_source }
import ../page_helpers { open_with, texts, write }

test "a band keeps its inner blank lines, and knows where it's defined" {
  parsed = parse("# A comment\n[Notice]\nOne\n\n# Another\nTwo\n.\n\n\n{smallest_source}")
  expect parsed.problems == []
  notice = parsed.template.bands[0]
  expect (notice.kind, notice.first_line, notice.last_line) == (:notice, 2, 7)
  expect notice.lines.size == 4
}

test "a band's first words come from its first line that has any" {
  (body, words) = each(
    (".\n---\n* Changes  to our deliveries\nFrom May", some("Changes to our deliveries")),
    ("| | Dear \{customer}, | hello", some("Dear \{customer}, hello")),
    ("^ 1 2 3 >> 4 5 6", some("1 2 3 4 5 6")),
    (">> 1 2 3 4 5 6 7", some("1 2 3 4 5 6…")),
    (".\n~~~", none),
  )
  parsed = parse("[optional notice]\n{body}\n[page]\ncolumns = 9 9 9\n{smallest_source}")
  expect parsed.problems == [] and parsed.template.bands[0].first_words() == words
}

test "every mistake is reported, in the order of its line" {
  expect problems_in(
    "Hello\n[heder]\n[footer]\n\{oops}\n[footer]\n[notice]\n[notice]\n{smallest_source}"
  )
    == [
      "1: Put this under a band, such as [header].",
      "2: There's no band called [heder].",
      "4: There's no field called \{oops}.",
      "5: There's already a [footer] band.",
    ]
}

test "a template has to print its rows and its carried totals" {
  expect problems_in("[brought forward]\n\{opening}") == [
    "0: A statement needs a [row] band that prints \{amount}.",
    "0: A statement needs a [carried forward] band that prints \{balance}.",
    "1: A statement needs a [brought forward] band that prints \{balance}.",
  ]
}

test "a page's total stands in for none of those" {
  total = `{page_total}`
  expect problems_in("[row]\n{total}\n[brought forward]\n{total}\n[carried forward]\n{total}") == [
    "1: A statement needs a [row] band that prints \{amount}.",
    "3: A statement needs a [brought forward] band that prints \{balance}.",
    "5: A statement needs a [carried forward] band that prints \{balance}.",
  ]
}

test "any text can be read" (before: Text, within: Text) {
  _ = parse("{before}\n[page]\ncolumns = {within}\n[notice]\n{within}")
}

test "an indented [overdue notice] doesn't join the notice that everyone gets" {
  expect problems_in("[notice]\n  Thank you\n  [overdue notice]\n  Pay up\n{smallest_source}")
    == ["3: Write [overdue notice] on a line of its own, with nothing before or after it."]
}

test "a slip around a band's name never gives its lines to the band above" {
  name = each(BandKind.all.map(kind => Text(kind.label)) + ["page", "Overdue Notice"])
  opening = each("[", "[ ", " [", "\t[", "\u{a0}[", "\u{200b}[", "\u{feff}[", "")
  closing = each("]", " ]", "] ", "]\u{a0}", "]\u{200b}", "] # late", "]:", "] Pay up", "}", "")
  if opening == "" and closing == "" { return }  // That's only wording.

  parsed = parse("[notice]\nThank you\n{opening}{name}{closing}\nlines = 20\n{smallest_source}")
  expect parsed.template.bands[0].lines.size == 1
}

test "other wording in brackets is printed" {
  wording = each(` [Page {page}]`, "[See over] for more", "See [notice]", "* [Notice]", "Notice")
  parsed = parse("[notice]\n{wording}\n{smallest_source}")
  expect parsed.problems == [] and parsed.template.bands[0].lines.size == 1
}

// Every character that means something in a template, and a few that don't.
const marks = "# \t[]\{}|>*!^.-~=1a£".char_list()

test "only a comment is skipped, and any other line is used or is a mistake" {
  (first, second) = (each(marks), each(marks))
  line = each("{first}", "{first}{second}", "{first}{second}words")
  is_comment = line == "#" or line.starts_with("# ") or line.starts_with("#\t")

  // Outside a band, nothing but a setting can be used, and none of these is one.
  for above in ["", "[page]"] {
    is_blamed =
      parse("{above}\n{line}\n{smallest_source}").problems.any(problem => problem.line == 2)
    expect is_blamed == not (is_comment or line.is_blank())
  }

  parsed = parse("[notice]\n{line}\nLast\n{smallest_source}")
  is_used = parsed.template.bands[0].lines.any(it => it.number == 2)
  expect (is_used or parsed.problems.any(problem => problem.line == 2)) == not is_comment
}

const extra_line = "Thank you for your continued custom."
const line_above = "Fridays. Please order by noon on the day before."

test "wording that starts with # is printed and counted, and a comment isn't" with test_tabs {
  set_time_limit(120s)
  tab = open_with(extra_line, "#1 for freshness in Kent")
  expect texts(tab, "[data-kind=notice] .line").last() == "#1 for freshness in Kent"
  expect texts(tab, "#sheets, .headline") == ["+3,087 sheets", "367,355"]

  draft = tab.value("Template")
  for comment in ["# 1 for freshness in Kent", "#"] {
    write(tab, draft.replace("#1 for freshness in Kent", comment))
    expect texts(tab, "[data-kind=notice] .line").last() == line_above
    expect texts(tab, "#sheets, .headline") == ["No extra sheets", "364,268"]
  }
}

// These are every sort of line, good and bad.
const sorts_of_line = [
  "", "#", "# Comment", "#1", "[page]", "[notice]", "[footer]", " [notice]", "[oops]", "lines = 20",
  "columns = 9 9", "keep footer = 2", ".", "---", "~~~", "* Bold", "! ", "^ Title", "Words",
  `| a | {page} |`, `Pay >> {closing}`, `{oops}`, "\{page}\u{fe0f}", "1\u{a0}May",
]

type Blank = space | tab | no_break_space | soft_hyphen

// `hyphens` are places in the line for soft hyphens, and `ending` is added to it.
data Pasted { sort: u8, hyphens: List<u8>, ending: List<Blank> }

fn Pasted.plain(self) -> Str { sorts_of_line[Int(@sort) % sorts_of_line.size] }

fn Pasted.text(self) -> Text {
  var letters = @plain().char_list()
  for place in @hyphens { letters.insert(Int(place) % (letters.size + 1), '\u{ad}') }
  ending = @ending.map(blank => [" ", "\t", "\u{a0}", "\u{ad}"][Int(blank)])
  letters.map(letter => "{letter}").join("") + ending.join("")
}

test "a soft hyphen anywhere, or a no-break space at a line's end, changes nothing that's read" (
  lines: List<Pasted>,
) {
  for above in ["", "[page]", "[notice]"] {
    expect parse("{above}\n{lines.map(line => line.text()).join("\n")}\n{smallest_source}")
      == parse("{above}\n{lines.map(line => line.plain()).join("\n")}\n{smallest_source}")
  }
}

test "a no-break space stays wherever else it is" {
  line = each("\u{a0}a", "1\u{a0}May", "#\u{a0}1", "*\u{a0}a", "a\u{a0}\u{a0}.")
  expect parse("[notice]\n{line}\n{smallest_source}").template.bands[0].lines.map(it => it.content)
    == [:across([:words(line)], [])]
  expect parse("[notice]\na\u{a0}>>\u{a0}b\n{smallest_source}").template.bands[0].lines[0].content
    == :across([:words("a\u{a0}")], [:words("\u{a0}b")])
}

test "a line with only a no-break space is empty" with test_tabs {
  set_time_limit(120s)
  tab = open_with(extra_line, "\u{a0}")
  expect texts(tab, "#sheets") == ["364,268"]
  expect tab.value("Template").contains("{line_above}\n\u{a0}\n")
}

test "soft hyphens take no room, and stay in the editor" with test_tabs {
  set_time_limit(120s)
  marked = "We thank all our cus-tom-ers for their con-tin-ued cus-tom this year."
  tab = open_with(extra_line, marked.replace("-", "\u{ad}"))
  expect texts(tab, "#sheets") == ["367,355"]
  expect texts(tab, "[data-kind=notice] .line").last() == marked.replace("-", "")
  expect tab.value("Template").contains(marked.replace("-", "\u{ad}"))
}
