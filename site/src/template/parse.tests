import ../helpers { listed, smallest_source }
import ../starter { example_source }

fn problems_in(source: Str) -> List<Text> { listed(parse(source).problems) }

test "a band keeps its inner blank lines, and knows where it's defined" {
  parsed = parse("# A comment\n[Notice]\nOne\n\n# Another\nTwo\n.\n\n\n{smallest_source}")
  expect parsed.problems == []
  notice = parsed.template.bands[0]
  expect (notice.kind, notice.first_line, notice.last_line) == (:notice, 2, 7)
  expect notice.lines.size == 4
}

test "a band's first words come from its first line that has any" {
  (body, words) = each(
    (".\n---\n* Changes  to our deliveries\nFrom May", some("Changes to our deliveries")),
    ("| | Dear \{customer}, | hello", some("Dear \{customer}, hello")),
    ("^ 1 2 3 >> 4 5 6", some("1 2 3 4 5 6")),
    (">> 1 2 3 4 5 6 7", some("1 2 3 4 5 6…")),
    (".\n~~~", none),
  )
  parsed = parse("[optional notice]\n{body}\n[page]\ncolumns = 9 9 9\n{smallest_source}")
  expect parsed.problems == [] and parsed.template.bands[0].first_words() == words
}

test "the page's settings can come in any order" {
  paper = parse(
    "[page]\ncolumns = 6 * >9\n\nwidth=40\nlines = 20\nsides = 1\n{smallest_source}"
  ).template.paper
  expect (paper.lines, paper.width, paper.sides) == (20, 40, :one)
  expect paper.columns.map(it => (it.width, it.is_right_aligned))
    == [(6, false), (23, false), (9, true)]
}

test "a bad setting is explained" {
  expect problems_in("[page]\nlines = 9\nsides = two\nheight = 3\ncolumns = * *\n{smallest_source}")
    == [
      "2: Set lines to a whole number from 10 to 120.",
      "3: Set sides to a whole number from 1 to 2.",
      "4: Set lines, width, sides, columns, keep heading, keep subtotal or keep footer here, as in lines = 54.",
      "5: Give each column a width from 2 to 64, or * for just one of them.",
    ]
}

test "each keep is read, up to either end of its range" {
  for (heading, subtotal, footer) in [(1, 0, 9), (9, 4, 0), (2, 9, 3)] {
    keeps = "keep heading = {heading}\nkeep subtotal={subtotal}\nkeep footer = {footer}"
    parsed = parse("[page]\n{keeps}\n{smallest_source}")
    kept = parsed.template.paper.kept
    expect parsed.problems == []
    expect (kept.heading, kept.subtotal, kept.footer) == (heading, subtotal, footer)
  }
}

test "any other value of a keep is a mistake that gives the range" {
  (heading, subtotal, footer) = each(("0", "two", "10"), ("10", "-1", ""), ("1.5", "10", "-1"))
  keeps = "keep heading = {heading}\nkeep subtotal = {subtotal}\nkeep footer = {footer}"
  expect problems_in("[page]\n{keeps}\n{smallest_source}") == [
    "2: Set keep heading to a whole number from 1 to 9.",
    "3: Set keep subtotal to a whole number from 0 to 9.",
    "4: Set keep footer to a whole number from 0 to 9.",
  ]
}

test "columns may fill the width, but not pass it" {
  expect problems_in("[page]\ncolumns = 31 32\n{smallest_source}") == []
  expect problems_in("[page]\ncolumns = {each("32 32", "62 *")}\n{smallest_source}")
    == ["2: These columns don't fit in a width of 64."]
}

test "every mistake is reported, in the order of its line" {
  expect problems_in(
    "Hello\n[heder]\n[footer]\n\{oops}\n[footer]\n[notice]\n[notice]\n{smallest_source}"
  )
    == [
      "1: Put this under a band, such as [header].",
      "2: There's no band called [heder].",
      "4: There's no field called \{oops}.",
      "5: There's already a [footer] band.",
    ]
}

test "a template has to print its rows and its carried totals" {
  expect problems_in("[brought forward]\n\{opening}") == [
    "0: A statement needs a [row] band that prints \{amount}.",
    "0: A statement needs a [carried forward] band that prints \{balance}.",
    "1: A statement needs a [brought forward] band that prints \{balance}.",
  ]
}

test "a page's total stands in for none of those" {
  total = `{page_total}`
  expect problems_in("[row]\n{total}\n[brought forward]\n{total}\n[carried forward]\n{total}") == [
    "1: A statement needs a [row] band that prints \{amount}.",
    "3: A statement needs a [brought forward] band that prints \{balance}.",
    "5: A statement needs a [carried forward] band that prints \{balance}.",
  ]
}

test "any text can be read" (before: Text, within: Text) {
  _ = parse("{before}\n[page]\ncolumns = {within}\n[notice]\n{within}")
}

test "an indented [overdue notice] doesn't join the notice that everyone gets" {
  expect problems_in("[notice]\n  Thank you\n  [overdue notice]\n  Pay up\n{smallest_source}")
    == ["3: Write [overdue notice] on a line of its own, with nothing before or after it."]
}

test "a slip around a band's name never gives its lines to the band above" {
  name = each(BandKind.all.map(kind => Text(kind.label)) + ["page", "Overdue Notice"])
  opening = each("[", "[ ", " [", "\t[", "\u{a0}[", "\u{200b}[", "\u{feff}[", "")
  closing = each("]", " ]", "] ", "]\u{a0}", "]\u{200b}", "] # late", "]:", "] Pay up", "}", "")
  if opening == "" and closing == "" { return }  // That's only wording.

  parsed = parse("[notice]\nThank you\n{opening}{name}{closing}\nlines = 20\n{smallest_source}")
  expect parsed.template.bands[0].lines.size == 1
}

test "other wording in brackets is printed" {
  wording = each(` [Page {page}]`, "[See over] for more", "See [notice]", "* [Notice]", "Notice")
  parsed = parse("[notice]\n{wording}\n{smallest_source}")
  expect parsed.problems == [] and parsed.template.bands[0].lines.size == 1
}

// The first visit's draft has one more line than the example, above its settings.
fn lines_blamed(source: Str) -> List<Int> {
  parse("\n{source}").problems.map(problem => Int(problem.line else 0))
}

test "a typo in the columns is one mistake, and not one for each line that has cells" {
  typo = example_source.replace(">9 >10", ">9 >1o")
  expect lines_blamed(typo) == [20]
  expect lines_blamed(typo.replace(`{date}`, `{dat}`)) == [20, 50]
  expect lines_blamed(example_source.replace("columns = 6 5 * >9 >10\n", ""))
    == [29, 30, 35, 38, 49, 52, 56]
}

const bad_columns = [
  "columns = 6 >1o", "columns = * *", "columns = 1 6", "columns = 40 40", "columns = 62 *",
  "colums = 6 6", "Columns = 6 6", "cloumns = 6 6", "columns 6 6", "columns: 6 6",
]

type Cell = empty | words | field | unknown_field | unclosed_field | hidden_character
type Cells = List<Cell> where it.size <= 6
type CellLines = List<(Cells, Bool)> where it.size <= 6

table written(cell: Cell) -> Str {
  :empty            => ""
  :words            => "Flour"
  :field            => `{closing}`
  :unknown_field    => `{oops}`
  :unclosed_field   => `{closing`
  :hidden_character => "\u{202e}"
}

test "while the columns have a mistake, other lines have just those that they'd have with room" (
  lines: CellLines,
) {
  notice = lines
    .map(
      ((cells, is_title)) => "{if is_title { "^ " } else { "" }}| {cells.map(written).join(" | ")}"
    )
    .join("\n")
  with_room = problems_in("[page]\n\ncolumns = 2 2 2 2 2 2\n[notice]\n{notice}\n{smallest_source}")
  for earlier in ["", "columns = 6"] {
    for setting in bad_columns {
      found = problems_in("[page]\n{earlier}\n{setting}\n[notice]\n{notice}\n{smallest_source}")
      expect found[0].starts_with("3: ") and found[1..] == with_room
    }
  }
}

test "a mistake in another setting doesn't excuse a line with too many cells" {
  setting =
    each("lines = 9", "width = 6o", "sides = 3", "height = 3", "colour = red", "keep subtotal 2")
  columns = each("", "columns = 6")
  found = problems_in("[page]\n{setting}\n{columns}\n[notice]\n| a | b\n{smallest_source}")
  expect found.size == 2 and found[1].starts_with("5: This line has 2 cells")
}

// Every character that means something in a template, and a few that don't.
const marks = "# \t[]\{}|>*!^.-~=1a£".char_list()

test "only a comment is skipped, and any other line is used or is a mistake" {
  (first, second) = (each(marks), each(marks))
  line = each("{first}", "{first}{second}", "{first}{second}words")
  is_comment = line == "#" or line.starts_with("# ") or line.starts_with("#\t")

  // Outside a band, nothing but a setting can be used, and none of these is one.
  for above in ["", "[page]"] {
    is_blamed =
      parse("{above}\n{line}\n{smallest_source}").problems.any(problem => problem.line == 2)
    expect is_blamed == not (is_comment or line.is_blank())
  }

  parsed = parse("[notice]\n{line}\nLast\n{smallest_source}")
  is_used = parsed.template.bands[0].lines.any(it => it.number == 2)
  expect (is_used or parsed.problems.any(problem => problem.line == 2)) == not is_comment
}

// Each name, with two values that it can have. The last isn't a setting.
const choices = [
  ("lines", "20", "30"), ("width", "40", "50"), ("sides", "1", "2"), ("columns", "6 6", "9 *"),
  ("keep heading", "1", "2"), ("keep subtotal", "0", "2"), ("keep footer", "0", "2"),
  ("height", "1", "2"),
]

type Value = one | other | bad
data Given { choice: u8, value: Value, is_under_own_page: Bool }

test "a setting is a mistake on each line that gives it again, whatever its value or its [page]" (
  settings: List<Given>,
) {
  var source: List<Text> = ["[page]"], seen = Map<Text, Int>(), expected = List<Text>()
  for given in settings {
    (name, one, other) = choices[given.choice % 8]
    if given.is_under_own_page { source += ["[notice]", "[page]"] }
    source.push("{name} = {[one, other, "x"][Int(given.value)]}")
    if name == "height" {
      expected.push("{source.size}: Set lines, width,")
    } else if seen.get(name) is some(first) {
      expected.push("{source.size}: There's already a setting for {name}, on line {first}.")
    } else {
      seen[name] = source.size
      advice = if name == "columns" { "Give each column" } else { "Set {name} to" }
      if given.value == :bad { expected.push("{source.size}: {advice}") }
    }
  }

  found = problems_in("{source.join("\n")}\n{smallest_source}")
  expect found.size == expected.size
  for at, start in expected { expect found[at].starts_with(start) }
}

// These are every sort of line, good and bad.
const sorts_of_line = [
  "", "#", "# Comment", "#1", "[page]", "[notice]", "[footer]", " [notice]", "[oops]", "lines = 20",
  "columns = 9 9", "keep footer = 2", ".", "---", "~~~", "* Bold", "! ", "^ Title", "Words",
  `| a | {page} |`, `Pay >> {closing}`, `{oops}`, "\{page}\u{fe0f}", "1\u{a0}May",
]

type Blank = space | tab | no_break_space | soft_hyphen

// `hyphens` are places in the line for soft hyphens, and `ending` is added to it.
data Pasted { sort: u8, hyphens: List<u8>, ending: List<Blank> }

fn Pasted.plain(self) -> Str { sorts_of_line[Int(@sort) % sorts_of_line.size] }

fn Pasted.text(self) -> Text {
  var letters = @plain().char_list()
  for place in @hyphens { letters.insert(Int(place) % (letters.size + 1), '\u{ad}') }
  ending = @ending.map(blank => [" ", "\t", "\u{a0}", "\u{ad}"][Int(blank)])
  letters.map(letter => "{letter}").join("") + ending.join("")
}

test "a soft hyphen anywhere, or a no-break space at a line's end, changes nothing that's read" (
  lines: List<Pasted>,
) {
  for above in ["", "[page]", "[notice]"] {
    expect parse("{above}\n{lines.map(line => line.text()).join("\n")}\n{smallest_source}")
      == parse("{above}\n{lines.map(line => line.plain()).join("\n")}\n{smallest_source}")
  }
}

test "a no-break space stays wherever else it is" {
  line = each("\u{a0}a", "1\u{a0}May", "#\u{a0}1", "*\u{a0}a", "a\u{a0}\u{a0}.")
  expect parse("[notice]\n{line}\n{smallest_source}").template.bands[0].lines.map(it => it.content)
    == [:across([:words(line)], [])]
  expect parse("[notice]\na\u{a0}>>\u{a0}b\n{smallest_source}").template.bands[0].lines[0].content
    == :across([:words("a\u{a0}")], [:words("\u{a0}b")])
}
