// Fills in a band's fields, and sets it as lines of print.
import unicode { display_width }
import ../rules/money { Money, pounds }
import ../rules/statement { Row, Statement }
import ./template { Band, Column, Field, Line, Paper, Phrase, Style }
import ./wrap { wrap }

pub data PrintedLine { style: Style, text: Text }

// Where in a statement a band is printed. `balance_width` is the room to keep for the balance, for
// a band that's measured before its balance is known.
pub data Spot {
  balance: Money,
  balance_width: Int = 0,
  row: Int? = none,
  page: Int = 1,
  pages: Int = 1,
}

// Page numbers and carried totals depend on where the pages break, so they mustn't change a band's
// height. They're padded to a fixed width with this, which is taken out once the text is wrapped.
const filler = "\u{e000}"
const page_number_width = 3

pub fn typeset(band: Band, paper: Paper, statement: Statement, spot: Spot) -> List<PrintedLine> {
  band.lines.flat_map(line => {
    set_line(line, paper, statement, spot).map(text => PrintedLine { style: line.style, text })
  })
}

pub fn height_of(lines: [PrintedLine]) -> Size { lines.sum(line => line.style.scale) }

fn set_line(line: Line, paper: Paper, statement: Statement, spot: Spot) -> List<Text> {
  match line.content {
    :in_columns(cells) => set_cells(cells.map(cell => fill(cell, statement, spot)), paper.columns)
    :across(left, right) => {
      width = paper.width / line.style.scale
      set_across(fill(left, statement, spot), fill(right, statement, spot), width)
    }
  }
}

// If the two sides don't fit together, the right one gets at most half of the line.
fn set_across(left: Text, right: Text, width: Int) -> List<Text> {
  if right.is_empty() { return set_cells([left], [Column { width }]) }
  if left.is_empty() {
    return set_cells([right], [Column { width, is_right_aligned: true }])
  }

  right_width = min(display_width(right), max(width / 2, width - 1 - display_width(left)))
  set_cells(
    [left, right],
    [
      Column { width: width - 1 - right_width },
      Column { width: right_width, is_right_aligned: true },
    ],
  )
}

// Each cell wraps within its own column.
fn set_cells(cells: [Text], columns: [Column]) -> List<Text> {
  wrapped = List.filled_by(cells.size, at => wrap(cells[at], columns[at].width))
  depth = wrapped.map(cell => cell.size).max() else 1
  List.filled_by(depth, down => {
    var line = ""
    for at, cell in wrapped { line.add(align(cell.get(down) else "", columns[at]) + " ") }
    Text(line.trim_end())
  })
}

fn align(padded: Str, column: Column) -> Text {
  text = padded.replace(filler, "")
  gap = " ".repeat(max(0, column.width - display_width(text)))
  if column.is_right_aligned { gap + text } else { text + gap }
}

fn fill(phrase: Phrase, statement: Statement, spot: Spot) -> Text {
  var text = ""
  for piece in phrase {
    match piece {
      :words(words) => text.add(words)
      :field(field) => text.add(value_of(field, statement, spot))
    }
  }

  text
}

fn value_of(field: Field, statement: Statement, spot: Spot) -> Text {
  match field {
    :customer => statement.customer.name
    :street => statement.customer.street
    :town => statement.customer.town
    :account => statement.customer.account
    :opening => pounds(statement.opening)
    :closing => pounds(statement.closing())
    :balance => padded(pounds(spot.balance), spot.balance_width)
    :page => padded("{spot.page}", page_number_width)
    :pages => padded("{spot.pages}", page_number_width)
    :group => statement.rows[spot.own_row()].group
    :subtotal => pounds(statement.group_total(spot.own_row()))
    :date => statement.rows[spot.own_row()].date
    :reference => statement.rows[spot.own_row()].reference
    :description => statement.rows[spot.own_row()].description
    :amount => pounds(statement.rows[spot.own_row()].amount)
  }
}

fn Spot.own_row(self) -> Int {
  @row else panic("the parser keeps the fields of rows and groups out of other bands")
}

fn padded(text: Str, width: Int) -> Text { text + filler.repeat(max(0, width - text.char_count())) }
