// The order in which the body of a statement is printed, before it's broken into pages.
import ./statement { Row }

// Rows are named by their positions in the statement, and notices by theirs in the template.
pub type Part = heading(first_row: Int) | row(Int) | subtotal(last_row: Int) | notice(Int) | footer

pub spec fn rows_of(part: Part) -> [Int] {
  if part is :row(row) { [row] } else { [] }
}

// Each heading has the first row of its group straight after it.
pub spec fn headings_lead_rows(parts: [Part]) -> Bool {
  every at in 0..parts.size {
    if parts[at] is :heading(first) { at + 1 < parts.size and parts[at + 1] == :row(first) }
  }
}

pub fn parts_of(rows: [Row], notices: [Int]) -> List<Part> {
  claim result.flat_map(rows_of) == range_list(0, rows.size)
  claim headings_lead_rows(result)

  var parts = List<Part>(), first_row = 0
  for at, row in rows {
    if at == first_row { parts.push(:heading(at)) }
    parts.push(:row(at))
    if at + 1 == rows.size or rows[at + 1].group != row.group {
      parts.push(:subtotal(at))
      first_row = at + 1
    }
  }

  for notice in notices { parts.push(:notice(notice)) }
  parts.push(:footer)
  parts
}
