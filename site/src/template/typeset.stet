// Fills in a band's fields, and sets it as lines of print.
import unicode { display_width }
import ../rules/money { pounds }
import ../rules/spots { Spot }
import ../rules/statement { Row, Statement }
import ./misfit { Misfit }
import ./template { Band, Column, Field, Line, Paper, Phrase, Piece, Style }
import ./wrap { Figure, are_figures_of, wrap }

pub data PrintedLine { style: Style, text: Text }

// A value is padded with this to fill the room that its spot keeps. It's taken out again once the
// text is wrapped.
pub const filler = "\u{e000}"

// A phrase whose fields have been filled in.
type Filled { text: Text = "", figures: List<Figure> = [] }
  claim are_figures_of(@figures, @text)

// Some text that has been wrapped to its column.
data Cell { column: Column, lines: List<Text>, figures: List<Figure> }

pub fn typeset(band: Band, paper: Paper, statement: Statement, spot: Spot) -> List<PrintedLine> {
  claim result.size >= band.lines.size
  claim lines_filled(result) == measured_height(band.lines, paper, statement, spot)

  band.lines.flat_map(line => {
    cells = cells_of(line, paper, statement, spot)
    List.filled_by(depth(cells), down => PrintedLine { style: line.style, text: join(cells, down) })
  })
}

pub spec fn lines_filled(lines: [PrintedLine]) -> Int { lines.sum(line => line.style.scale) }

pub spec fn measured_height(lines: [Line], paper: Paper, statement: Statement, spot: Spot) -> Int {
  lines.sum(line => line_height(line, paper, statement, spot))
}

spec fn line_height(line: Line, paper: Paper, statement: Statement, spot: Spot) -> Int {
  depth(cells_of(line, paper, statement, spot)) * line.style.scale
}

// Whether each figure is no wider than the cell or the side that it's in.
spec fn has_room(lines: [Line], paper: Paper, statement: Statement, spot: Spot) -> Bool {
  every line in lines {
    cells_of(line, paper, statement, spot).all(cell => cell.has_room())
  }
}

spec fn Cell.has_room(self) -> Bool {
  every figure in @figures { figure.width <= @column.width }
}

// The number of the page's lines that `typeset` would fill. This takes half the time, which matters
// since every row of every sample is measured after each edit. Each figure that's too wide for its
// place is added to `misfits`.
pub fn height_of(
  band: Band,
  paper: Paper,
  statement: Statement,
  spot: Spot,
  edit misfits: List<Misfit>,
) -> Size {
  claim result == measured_height(band.lines, paper, statement, spot)
  claim misfits.is_empty()
    == ((old misfits).is_empty() and has_room(band.lines, paper, statement, spot))

  var height: Size = 0
  for at, line in band.lines {
    invariant misfits.is_empty()
      == ((old misfits).is_empty() and has_room(band.lines[..at], paper, statement, spot))

    cells = cells_of(line, paper, statement, spot)
    spec had_room = misfits.is_empty()
    for nth, cell in cells {
      invariant misfits.is_empty() == (had_room and cells[..nth].all(it => it.has_room()))

      cell.find_misfits(line, edit misfits)
    }

    height += depth(cells) * line.style.scale
  }

  height
}

fn cells_of(line: Line, paper: Paper, statement: Statement, spot: Spot) -> List<Cell> {
  match line.content {
    :in_columns(phrases) => {
      List.filled_by(
        phrases.size,
        at => Cell(fill(phrases[at], statement, spot), paper.columns[at]),
      )
    }
    :across(left, right) => {
      width = paper.width / line.style.scale
      cells_across(fill(left, statement, spot), fill(right, statement, spot), width)
    }
  }
}

// If the two sides don't fit together, the right one gets at most half of the line.
fn cells_across(take left: Filled, take right: Filled, width: Int) -> List<Cell> {
  // With a space between them, the sides take the whole line and no more.
  claim result.sum(cell => cell.column.width + 1) == width + 1

  if right.text.is_empty() { return [Cell(left, Column { width })] }
  if left.text.is_empty() {
    return [Cell(right, Column { width, is_right_aligned: true })]
  }

  right_width = min(display_width(right.text), max(width / 2, width - 1 - display_width(left.text)))
  [
    Cell(left, Column { width: width - 1 - right_width }),
    Cell(right, Column { width: right_width, is_right_aligned: true }),
  ]
}

fn Cell.new(take filled: Filled, column: Column) -> Cell {
  Filled { text, figures } = take filled
  Cell { column, lines: wrap(text, column.width, figures: figures), figures }
}

fn Cell.find_misfits(self, line: Line, edit misfits: List<Misfit>) {
  claim misfits.is_empty() == ((old misfits).is_empty() and @has_room())

  for figure in @figures {
    (needs, has) = (figure.width, @column.width)
    if needs > has {
      misfits.push(Misfit { line: line.number, field: figure.field, needs, has })
    }
  }
}

fn depth(cells: [Cell]) -> Size { cells.map(cell => cell.lines.size).max() else 1 }

fn join(cells: [Cell], down: Int) -> Text {
  cells.map(cell => align(cell.lines.get(down) else "", cell.column)).join(" ").trim_end()
}

fn align(padded: Str, column: Column) -> Text {
  var text = padded.replace(filler, "")

  // Without this left-to-right mark, a browser would turn the cells that follow around too.
  if text.char_list().any(is_right_to_left) { text.add("\u{200e}") }
  gap = " ".repeat(max(0, column.width - display_width(text)))
  if column.is_right_aligned { gap + text } else { text + gap }
}

// These are the blocks that Unicode keeps for such scripts.
fn is_right_to_left(letter: Char) -> Bool {
  Int(letter) is 0x590..=0x8ff | 0xfb1d..=0xfdff | 0xfe70..=0xfefc | 0x10800..=0x10fff
    | 0x1e800..=0x1efff
}

fn fill(phrase: Phrase, statement: Statement, spot: Spot) -> Filled {
  // Every figure is marked, so none can be cut or be too wide unnoticed.
  claim result.figures.map(figure => figure.field) == phrase.flat_map(figures_in)

  var filled = Filled {}
  for piece in phrase {
    match piece {
      :words(words) => filled.text.add(words)
      :field(field) => {
        value = value_of(field, statement, spot)
        filled.add_field(field, value)
        if field == :balance and spot.balance_room == :spare {
          filled.text.add(padding(value, spot.widest_balance))
        }
      }
    }
  }

  filled
}

spec fn figures_in(piece: Piece) -> [Field] {
  :field(field) = piece else return []
  if field is :amount | :balance | :page_total | :subtotal | :opening | :closing {
    [field]
  } else {
    []
  }
}

fn Filled.add_field(edit self, field: Field, value: Str) {
  proved require not (field.is_figure() and value.has(' '))

  if field.is_figure() {
    @figures.push(Figure {
      field,
      start: @text.size,
      end: @text.size + value.size,
      width: value.char_count(),
    })
  }

  @text.add(value)
}

fn value_of(field: Field, statement: Statement, spot: Spot) -> Text {
  claim if field.is_figure() { not result.has(' ') }

  match field {
    :customer => statement.customer.name
    :street => statement.customer.street
    :town => statement.customer.town
    :account => statement.customer.account
    :opening => pounds(statement.opening)
    :closing => pounds(statement.closing())
    :balance if spot.balance_room == :widest => padded(pounds(spot.balance), spot.widest_balance)
    :balance => pounds(spot.balance)
    :page_total => padded(pounds(spot.page_total), spot.page_total_width)
    :page => padded("{spot.page}", spot.page_digits)
    :pages => padded("{spot.pages}", spot.page_digits)
    :group => statement.rows[spot.own_row()].group
    :subtotal => pounds(statement.group_total(spot.own_row()))
    :date => statement.rows[spot.own_row()].date
    :reference => statement.rows[spot.own_row()].reference
    :description => statement.rows[spot.own_row()].description
    :amount => pounds(statement.rows[spot.own_row()].amount)
  }
}

fn padded(text: Str, width: Int) -> Text { text + padding(text, width) }

fn padding(text: Str, width: Int) -> Text { filler.repeat(max(0, width - text.char_count())) }
