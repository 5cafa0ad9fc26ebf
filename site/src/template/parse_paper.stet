// Reads the settings under [page].
import ./parse_line { Mistake }
import ./template { Column, Paper, Problem }

pub data Setting { line: Size, name: Text, value: Text }

// Every setting but the columns is a whole number in its range.
pub table SettingName | label: Str      | range: (Int, Int)? {
  lines               | "lines"         | (10, 120)
  width               | "width"         | (30, 132)
  sides               | "sides"         | (1, 2)
  columns             | "columns"       | none
  keep_heading        | "keep heading"  | (1, 9)
  keep_subtotal       | "keep subtotal" | (0, 9)
  keep_footer         | "keep footer"   | (0, 9)
}

// The widest characters take two places.
const narrowest_column = 2

// Also gives the most cells that a line may have, which isn't known if the columns have a mistake.
pub fn parse_paper(settings: [Setting], edit problems: List<Problem>) -> (Paper, Int?) {
  // No setting is ignored without a word.
  claim every setting in settings {
    is_in_force(setting, result.0) or problems.any(problem => problem.line == setting.line)
  }

  var paper = Paper {}, are_columns_known = true, first_lines = Map<Text, Size>()

  // The columns share out the width, so they're read after it.
  ordered = settings.sorted_by(setting => setting.name == SettingName.columns.label)
  for at, setting in ordered {
    invariant every it in ordered[..at] {
      (first_lines.has(it.name) and is_in_force(it, paper))
        or problems.any(problem => problem.line == it.line)
    }

    apply(edit paper, edit first_lines, setting) catch mistake {
      problems.push(Problem { line: setting.line, message: mistake.message })
      if is_like_columns(setting.name) { are_columns_known = false }
    }
  }

  most_cells: Int? = if are_columns_known { paper.columns.size } else { none }
  (paper, most_cells)
}

spec fn is_in_force(setting: Setting, paper: Paper) -> Bool {
  number = setting.value.to_int()
  match setting.name {
    "lines" => number == paper.lines
    "width" => number == paper.width
    "sides" => number == if paper.sides == :one { 1 } else { 2 }
    "columns" =>
      parse_columns(setting.value, paper.width) returns columns and columns == paper.columns
    "keep heading" => number == paper.kept.heading
    "keep subtotal" => number == paper.kept.subtotal
    "keep footer" => number == paper.kept.footer
    else => false
  }
}

// Five of the seven letters of "columns" allows for a slip or two, as in "colums" or "cloumns". Any
// fewer would take in other words, such as "colour".
const letters_like_columns = 5

// Whether a setting that has a mistake was meant to be the columns. The mistake may be in its name,
// or in the = after it.
fn is_like_columns(name: Str) -> Bool {
  word = name.cut(' ').0.lower_ascii()
  SettingName.columns.label.bytes.count(letter => word.bytes.has(letter)) >= letters_like_columns
}

// `first_lines` has the line on which each setting so far was first given.
fn apply(edit paper: Paper, edit first_lines: Map<Text, Size>, setting: Setting) {
  claim if succeeds {
    first_lines.has(setting.name) and is_in_force(setting, paper)
  }

  // It leaves an earlier setting in force, unless it changes the width that the columns share.
  claim every earlier: Setting {
    if (old first_lines).has(earlier.name)
        and is_in_force(earlier, old paper)
        and (earlier.name != "columns" or setting.name == "columns") {
      first_lines.has(earlier.name) and is_in_force(earlier, paper)
    }
  }

  name = SettingName.all.first_where(it => it.label == setting.name)
    else fail Mistake { message: "Set {all_names()} here, as in lines = 54." }

  if first_lines.get(setting.name) is some(first) {
    fail Mistake {
      message: "There's already a setting for {setting.name}, on line {first}. Take one of them out.",
    }
  }

  first_lines[setting.name] = setting.line
  match name {
    :lines => paper.lines = name.read_number(setting.value)
    :width => paper.width = name.read_number(setting.value)
    :sides => paper.sides = if name.read_number(setting.value) == 1 { :one } else { :both }
    :columns => paper.columns = parse_columns(setting.value, paper.width)
    :keep_heading => paper.kept.heading = name.read_number(setting.value)
    :keep_subtotal => paper.kept.subtotal = name.read_number(setting.value)
    :keep_footer => paper.kept.footer = name.read_number(setting.value)
  }
}

fn all_names() -> Text {
  labels = SettingName.all.map(name => name.label)
  "{labels[..labels.size - 1].join(", ")} or {labels[labels.size - 1]}"
}

fn SettingName.read_number(self, value: Str) -> Int {
  (least, most) = @number_range()
  if value.to_int() is some(number) and least <= number <= most { return number }
  fail Mistake { message: "Set {@label} to a whole number from {least} to {most}." }
}

pub fn SettingName.number_range(self) -> (Int, Int) {
  @range else panic("the columns aren't one number")
}

// Reads widths such as "6 * >10". The * gets what's left, with a space between each two columns.
fn parse_columns(text: Str, page_width: Int) -> List<Column> {
  var columns = List<Column>(), stretched: Int? = none
  for word in text.words() {
    size = word.strip_prefix(">") else word
    var width = 0
    if size == "*" and stretched is none {
      stretched = columns.size
    } else if size.to_int() is some(number) and narrowest_column <= number <= page_width {
      width = number
    } else {
      fail Mistake {
        message: "Give each column a width from {narrowest_column} to {page_width}, or * for just one of them.",
      }
    }

    columns.push(Column { width, is_right_aligned: word.starts_with(">") })
  }

  spare = page_width + 1 - columns.sum(column => column.width + 1)
  if stretched is some(at) { columns[at].width = spare }
  if spare < 0 or columns.any(column => column.width < narrowest_column) {
    fail Mistake { message: "These columns don't fit in a width of {page_width}." }
  }

  columns
}
