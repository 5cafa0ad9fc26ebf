// Reads the settings under [page].
import ./parse_line { Mistake }
import ./template { Column, Paper, Problem }

pub data Setting { line: Size, name: Text, value: Text }

table Name      | label: Str {
  lines         | "lines"
  width         | "width"
  sides         | "sides"
  columns       | "columns"
  keep_heading  | "keep heading"
  keep_subtotal | "keep subtotal"
  keep_footer   | "keep footer"
}

// The widest characters take two places.
const narrowest_column = 2

// Also gives the most cells that a line may have, which isn't known if the columns have a mistake.
pub fn parse_paper(settings: [Setting], edit problems: List<Problem>) -> (Paper, Int?) {
  // No setting is ignored without a word.
  claim every setting in settings {
    is_in_force(setting, result.0) or problems.any(problem => problem.line == setting.line)
  }

  var paper = Paper {}, are_columns_known = true, first_lines = Map<Text, Size>()

  // The columns share out the width, so they're read after it.
  ordered = settings.sorted_by(setting => setting.name == "columns")
  for at, setting in ordered {
    invariant every it in ordered[..at] {
      (first_lines.has(it.name) and is_in_force(it, paper))
        or problems.any(problem => problem.line == it.line)
    }

    apply(edit paper, edit first_lines, setting) catch mistake {
      problems.push(Problem { line: setting.line, message: mistake.message })
      if is_like_columns(setting.name) { are_columns_known = false }
    }
  }

  most_cells: Int? = if are_columns_known { paper.columns.size } else { none }
  (paper, most_cells)
}

spec fn is_in_force(setting: Setting, paper: Paper) -> Bool {
  number = setting.value.to_int()
  match setting.name {
    "lines" => number == paper.lines
    "width" => number == paper.width
    "sides" => number == if paper.sides == :one { 1 } else { 2 }
    "columns" =>
      parse_columns(setting.value, paper.width) returns columns and columns == paper.columns
    "keep heading" => number == paper.kept.heading
    "keep subtotal" => number == paper.kept.subtotal
    "keep footer" => number == paper.kept.footer
    else => false
  }
}

// The mistake may be in the setting's name, or in the = after it.
fn is_like_columns(name: Str) -> Bool {
  word = name.cut(' ').0.lower_ascii()
  "columns".bytes.count(letter => word.bytes.has(letter)) >= 5
}

// `first_lines` has the line on which each setting so far was first given.
fn apply(edit paper: Paper, edit first_lines: Map<Text, Size>, setting: Setting) {
  claim if succeeds {
    first_lines.has(setting.name) and is_in_force(setting, paper)
  }

  // It leaves an earlier setting in force, unless it changes the width that the columns share.
  claim every earlier: Setting {
    if (old first_lines).has(earlier.name)
        and is_in_force(earlier, old paper)
        and (earlier.name != "columns" or setting.name == "columns") {
      first_lines.has(earlier.name) and is_in_force(earlier, paper)
    }
  }

  name = Name.all.first_where(it => it.label == setting.name) else fail Mistake {
    message: "Set lines, width, sides, columns, keep heading, keep subtotal or keep footer here, as in lines = 54.",
  }

  if first_lines.get(setting.name) is some(first) {
    fail Mistake {
      message: "There's already a setting for {setting.name}, on line {first}. Take one of them out.",
    }
  }

  first_lines[setting.name] = setting.line
  match name {
    :lines => paper.lines = number_in(setting, 10, 120)
    :width => paper.width = number_in(setting, 30, 132)
    :sides => paper.sides = if number_in(setting, 1, 2) == 1 { :one } else { :both }
    :columns => paper.columns = parse_columns(setting.value, paper.width)
    :keep_heading => paper.kept.heading = number_in(setting, 1, 9)
    :keep_subtotal => paper.kept.subtotal = number_in(setting, 0, 9)
    :keep_footer => paper.kept.footer = number_in(setting, 0, 9)
  }
}

fn number_in(setting: Setting, least: Int, most: Int) -> Int {
  if setting.value.to_int() is some(number) and least <= number <= most { return number }
  fail Mistake { message: "Set {setting.name} to a whole number from {least} to {most}." }
}

// Reads widths such as "6 * >10". The * gets what's left, with a space between each two columns.
fn parse_columns(text: Str, page_width: Int) -> List<Column> {
  var columns = List<Column>(), stretched: Int? = none
  for word in text.words() {
    size = word.strip_prefix(">") else word
    var width = 0
    if size == "*" and stretched is none {
      stretched = columns.size
    } else if size.to_int() is some(number) and narrowest_column <= number <= page_width {
      width = number
    } else {
      fail Mistake {
        message: "Give each column a width from {narrowest_column} to {page_width}, or * for just one of them.",
      }
    }

    columns.push(Column { width, is_right_aligned: word.starts_with(">") })
  }

  spare = page_width + 1 - columns.sum(column => column.width + 1)
  if stretched is some(at) { columns[at].width = spare }
  if spare < 0 or columns.any(column => column.width < narrowest_column) {
    fail Mistake { message: "These columns don't fit in a width of {page_width}." }
  }

  columns
}
