// The order in which the body of a statement is printed, before it's broken into pages.
import ../template/template { BandKind, Template }
import ./money { Money }
import ./statement { Row, Statement }

// Rows are named by their positions in the statement, and notices by theirs in the template.
pub type Part = heading(first_row: Int) | row(Int) | subtotal(last_row: Int) | notice(Int) | footer

// The row from which a part's fields are filled in.
pub fn Part.row_at(self) -> Int? {
  match self {
    :heading(row) | :row(row) | :subtotal(row) => row
    :notice(_) | :footer => none
  }
}

// The kind of band that a part is printed as. Every kind of notice is printed alike.
pub fn Part.role(self) -> BandKind {
  match self {
    :heading(_) => :group
    :row(_) => :row
    :subtotal(_) => :subtotal
    :notice(_) => :notice
    :footer => :footer
  }
}

// The position in the template of the band that prints `part`.
pub fn band_of(part: Part, template: Template) -> Int? {
  if part is :notice(band) { band } else { template.band_for(part.role()) }
}

// What a part adds to the running total.
pub fn amount_of(part: Part, rows: [Row]) -> Money {
  if part is :row(at) and 0 <= at < rows.size { rows[at].amount } else { 0 }
}

pub spec fn rows_of(part: Part) -> [Int] {
  if part is :row(row) { [row] } else { [] }
}

// Each heading has the first row of its group straight after it.
pub spec fn headings_lead_rows(parts: [Part]) -> Bool {
  every at in 0..parts.size {
    if parts[at] is :heading(first) { at + 1 < parts.size and parts[at + 1] == :row(first) }
  }
}

pub spec fn opens_group(rows: [Row], row: Int) -> Bool {
  row == 0 or (0 < row < rows.size and rows[row - 1].group != rows[row].group)
}

// The first row of the group that `row` is in.
pub spec fn group_start(rows: [Row], row: Int) -> Int {
  claim 0 <= result <= max(row, 0)

  if row <= 0 { 0 } else if opens_group(rows, row) { row } else { group_start(rows, row - 1) }
}

// The row that the last of the headings in `parts` stands over.
pub spec fn last_heading(parts: [Part]) -> Int {
  last = parts.last() else return -1
  if last is :heading(row) { row } else { last_heading(parts[..parts.size - 1]) }
}

pub spec fn rows_follow_headings(parts: [Part], rows: [Row]) -> Bool {
  every at, part in parts {
    if part is :row(row) { last_heading(parts[..at]) == group_start(rows, row) }
  }
}

pub spec fn closes_group(rows: [Row], row: Int) -> Bool {
  row + 1 == rows.size or opens_group(rows, row + 1)
}

// Whether a statement with these rows and notices should have `part`.
pub spec fn is_due(part: Part, rows: [Row], notices: [Int]) -> Bool {
  match part {
    :heading(row) => 0 <= row < rows.size and opens_group(rows, row)
    :row(row) => 0 <= row < rows.size
    :subtotal(row) => 0 <= row < rows.size and closes_group(rows, row)
    :notice(band) => notices.has(band)
    :footer => true
  }
}

// Each row comes between its heading and its subtotal. Then come the notices, and last the footer.
pub spec fn comes_before(earlier: Part, later: Part) -> Bool {
  (a, b) = (rank(earlier), rank(later))
  a.0 < b.0 or (a.0 == b.0 and a.1 < b.1)
}

pub spec fn rank(part: Part) -> (Int, Int) {
  match part {
    :heading(row) => (0, 3 * row)
    :row(row) => (0, 3 * row + 1)
    :subtotal(row) => (0, 3 * row + 2)
    :notice(band) => (1, band)
    :footer => (2, 0)
  }
}

// No part comes before itself, so this also says that none is there twice.
pub spec fn are_in_order(parts: [Part]) -> Bool {
  every later in 0..parts.size {
    every earlier in 0..later { comes_before(parts[earlier], parts[later]) }
  }
}

pub spec fn ascends(positions: [Int]) -> Bool {
  every later in 0..positions.size {
    every earlier in 0..later { positions[earlier] < positions[later] }
  }
}

pub spec fn is_notice_for(band: Int, template: Template, statement: Statement) -> Bool {
  if not (0 <= band < template.bands.size) { return false }
  match template.bands[band].kind {
    :notice | :optional_notice => true
    :overdue_notice => statement.is_overdue
    else => false
  }
}

pub fn notices_for(template: Template, statement: Statement) -> List<Int> {
  claim every band: Int { result.has(band) == is_notice_for(band, template, statement) }
  claim ascends(result)

  var notices = List<Int>()
  for at, band in template.bands {
    if band.kind.is_notice() and (band.kind != :overdue_notice or statement.is_overdue) {
      notices.push(at)
    }
  }

  notices
}

pub fn parts_of(rows: [Row], notices: [Int]) -> List<Part> {
  claim result.flat_map(rows_of) == range_list(0, rows.size)
  claim result.sum(part => amount_of(part, rows)) == rows.sum(row => row.amount)
  claim headings_lead_rows(result)
  claim rows_follow_headings(result, rows)
  claim every part: Part { result.has(part) == is_due(part, rows, notices) }
  claim if ascends(notices) { are_in_order(result) }
  claim result.last() == :footer

  var parts = List<Part>(), first_row = 0
  for at, row in rows {
    invariant at == 0 or last_heading(parts) == group_start(rows, at - 1)
    invariant parts.sum(part => amount_of(part, rows)) == rows[..at].sum(it => it.amount)
    invariant first_row <= at and (at == rows.size or (at == first_row) == opens_group(rows, at))
    invariant every part: Part {
      parts.has(part) == (is_due(part, rows, []) and comes_before(part, :heading(at)))
    }

    if at == first_row { parts.push(:heading(at)) }
    parts.push(:row(at))
    if at + 1 == rows.size or rows[at + 1].group != row.group {
      parts.push(:subtotal(at))
      first_row = at + 1
    }
  }

  for at, notice in notices {
    invariant if ascends(notices) { are_in_order(parts) }
    invariant every part: Part {
      parts.has(part) == (is_due(part, rows, notices[..at]) and part != :footer)
    }

    invariant parts.sum(part => amount_of(part, rows)) == rows.sum(row => row.amount)

    parts.push(:notice(notice))
  }

  parts.push(:footer)
  parts
}
