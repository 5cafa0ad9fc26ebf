import test_tabs
import ../helpers { problems_in, smallest_source }
import ../page_helpers { open_with, texts, write }
import ../starter { example_source }
import ./parse { parse }

test "the page's settings can come in any order" {
  paper = parse(
    "[page]\ncolumns = 6 * >9\n\nwidth=40\nlines = 20\nsides = 1\n{smallest_source}"
  ).template.paper
  expect (paper.lines, paper.width, paper.sides) == (20, 40, :one)
  expect paper.columns.map(it => (it.width, it.is_right_aligned))
    == [(6, false), (23, false), (9, true)]
}

test "a bad setting is explained" {
  expect problems_in("[page]\nlines = 9\nsides = two\nheight = 3\ncolumns = * *\n{smallest_source}")
    == [
      "2: Set lines to a whole number from 10 to 120.",
      "3: Set sides to a whole number from 1 to 2.",
      "4: Set lines, width, sides, columns, keep heading, keep subtotal or keep footer here, as in lines = 54.",
      "5: Give each column a width from 2 to 64, or * for just one of them.",
    ]
}

test "each keep is read, up to either end of its range" {
  for (heading, subtotal, footer) in [(1, 0, 9), (9, 4, 0), (2, 9, 3)] {
    keeps = "keep heading = {heading}\nkeep subtotal={subtotal}\nkeep footer = {footer}"
    parsed = parse("[page]\n{keeps}\n{smallest_source}")
    kept = parsed.template.paper.kept
    expect parsed.problems == []
    expect (kept.heading, kept.subtotal, kept.footer) == (heading, subtotal, footer)
  }
}

test "any other value of a keep is a mistake that gives the range" {
  (heading, subtotal, footer) = each(("0", "two", "10"), ("10", "-1", ""), ("1.5", "10", "-1"))
  keeps = "keep heading = {heading}\nkeep subtotal = {subtotal}\nkeep footer = {footer}"
  expect problems_in("[page]\n{keeps}\n{smallest_source}") == [
    "2: Set keep heading to a whole number from 1 to 9.",
    "3: Set keep subtotal to a whole number from 0 to 9.",
    "4: Set keep footer to a whole number from 0 to 9.",
  ]
}

test "columns may fill the width, but not pass it" {
  expect problems_in("[page]\ncolumns = 31 32\n{smallest_source}") == []
  expect problems_in("[page]\ncolumns = {each("32 32", "62 *")}\n{smallest_source}")
    == ["2: These columns don't fit in a width of 64."]
}

// The first visit's draft has one more line than the example, above its settings.
fn lines_blamed(source: Str) -> List<Int> {
  parse("\n{source}").problems.map(problem => Int(problem.line else 0))
}

test "a typo in the columns is one mistake, and not one for each line that has cells" {
  typo = example_source.replace(">9 >10", ">9 >1o")
  expect lines_blamed(typo) == [20]
  expect lines_blamed(typo.replace(`{date}`, `{dat}`)) == [20, 50]
  expect lines_blamed(example_source.replace("columns = 6 5 * >9 >10\n", ""))
    == [29, 30, 35, 38, 49, 52, 56]
}

const bad_columns = [
  "columns = 6 >1o", "columns = * *", "columns = 1 6", "columns = 40 40", "columns = 62 *",
  "colums = 6 6", "Columns = 6 6", "cloumns = 6 6", "columns 6 6", "columns: 6 6",
]

type Cell = empty | words | field | unknown_field | unclosed_field | hidden_character
type Cells = List<Cell> where it.size <= 6
type CellLines = List<(Cells, Bool)> where it.size <= 6

table written(cell: Cell) -> Str {
  :empty            => ""
  :words            => "Flour"
  :field            => `{closing}`
  :unknown_field    => `{oops}`
  :unclosed_field   => `{closing`
  :hidden_character => "\u{202e}"
}

test "while the columns have a mistake, other lines have just those that they'd have with room" (
  lines: CellLines,
) {
  notice = lines
    .map(
      ((cells, is_title)) => "{if is_title { "^ " } else { "" }}| {cells.map(written).join(" | ")}"
    )
    .join("\n")
  with_room = problems_in("[page]\n\ncolumns = 2 2 2 2 2 2\n[notice]\n{notice}\n{smallest_source}")
  for earlier in ["", "columns = 6"] {
    for setting in bad_columns {
      found = problems_in("[page]\n{earlier}\n{setting}\n[notice]\n{notice}\n{smallest_source}")
      expect found[0].starts_with("3: ") and found[1..] == with_room
    }
  }
}

test "a mistake in another setting doesn't excuse a line with too many cells" {
  setting =
    each("lines = 9", "width = 6o", "sides = 3", "height = 3", "colour = red", "keep subtotal 2")
  columns = each("", "columns = 6")
  found = problems_in("[page]\n{setting}\n{columns}\n[notice]\n| a | b\n{smallest_source}")
  expect found.size == 2 and found[1].starts_with("5: This line has 2 cells")
}

// Each name, with two values that it can have. The last isn't a setting.
const choices = [
  ("lines", "20", "30"), ("width", "40", "50"), ("sides", "1", "2"), ("columns", "6 6", "9 *"),
  ("keep heading", "1", "2"), ("keep subtotal", "0", "2"), ("keep footer", "0", "2"),
  ("height", "1", "2"),
]

type Value = one | other | bad
data Given { choice: u8, value: Value, is_under_own_page: Bool }

test "a setting is a mistake on each line that gives it again, whatever its value or its [page]" (
  settings: List<Given>,
) {
  var source: List<Text> = ["[page]"], seen = Map<Text, Int>(), expected = List<Text>()
  for given in settings {
    (name, one, other) = choices[given.choice % 8]
    if given.is_under_own_page { source += ["[notice]", "[page]"] }
    source.push("{name} = {[one, other, "x"][Int(given.value)]}")
    if name == "height" {
      expected.push("{source.size}: Set lines, width,")
    } else if seen.get(name) is some(first) {
      expected.push("{source.size}: There's already a setting for {name}, on line {first}.")
    } else {
      seen[name] = source.size
      advice = if name == "columns" { "Give each column" } else { "Set {name} to" }
      if given.value == :bad { expected.push("{source.size}: {advice}") }
    }
  }

  found = problems_in("{source.join("\n")}\n{smallest_source}")
  expect found.size == expected.size
  for at, start in expected { expect found[at].starts_with(start) }
}

test "a setting that's given twice is a mistake on the later line" with test_tabs {
  set_time_limit(120s)
  tab = open_with("sides = 2", "sides = 1\nsides = 2")
  expect tab.value("Template").lines()[20 - 1] == "sides = 2"
  expect texts(tab, ".problems li")
    == ["Line 20 There's already a setting for sides, on line 19. Take one of them out."]
  tab.click("Review the change")
  expect tab.is_disabled("Approve")
  tab.press("escape")

  write(tab, tab.value("Template").replace("sides = 2\n", ""))
  expect texts(tab, "#sheets, .problems") == ["630,008"]
}
