// Builds a template's lines from generated values.
import ./template/template { BandKind, Field }

// Where some wording stands on a line of a template.
pub type Place = running | cell | left | right | title | title_left | title_right

// `other` goes in the cell before it, or on the other side of the >>.
pub fn Place.line(self, own: Str, other: Str) -> Text {
  match self {
    :running => own
    :cell => "| {other} | {own}"
    :left => "{own} >> {other}"
    :right => "{other} >> {own}"
    :title => "^ {own}"
    :title_left => "^ {own} >> {other}"
    :title_right => "^ {other} >> {own}"
  }
}

pub type Wording = letters(u8) | space | wide_letter | heart | field(Field)

// Each field is taken to one of `fields`. The balance stands in for any that the band can't use.
pub fn written(wordings: [Wording], kind: BandKind, fields: [Field]) -> Text {
  wordings
    .map(wording => match wording {
      :letters(count) => "x".repeat(count % 32)
      :space => " "
      :wide_letter => "円"
      :heart => "❤\u{fe0f}"
      :field(any_field) => field_in(kind, fields[Int(any_field) % fields.size])
    })
    .join("")
}

pub fn field_in(kind: BandKind, field: Field) -> Text {
  "\{{if kind.can_use(field) { field.name } else { "balance" }}}"
}

// A template that has every band. They print only their sums, but for `line` in the one of this
// kind, and `row_gap` blank lines under each row.
pub fn source_with_line(settings: Str, kind: BandKind, line: Str, row_gap: Size = 0) -> Text {
  var source = "[page]\n{settings}\n"
  for other in BandKind.all {
    source.add("[{other.label}]\n")
    if other == kind { source.add("{line}\n") }
    if other == :row { source.add("\{amount}\n{".\n".repeat(row_gap)}") }
    if other is :brought | :carried { source.add("\{balance}\n") }
  }

  source
}

const figure_fields: List<Field> = [:amount, :balance, :page_total, :subtotal, :opening, :closing]

pub type Figure = Field where figure_fields.has(it)

pub type FewWordings = List<Wording> where it.size <= 3

// A line that prints a figure. The wording may touch it, and `beside` goes in the other cell or
// side.
pub data FigureLine {
  kind: BandKind,
  place: Place,
  before: FewWordings,
  sum: Figure,
  after: FewWordings,
  beside: FewWordings,
}

pub fn FigureLine.own(self) -> Text {
  written(@before, @kind, figure_fields)
    + field_in(@kind, @sum)
    + written(@after, @kind, figure_fields)
}

pub fn FigureLine.other(self) -> Text { written(@beside, @kind, figure_fields) }

pub fn FigureLine.text(self) -> Text { @place.line(@own(), @other()) }

pub fn FigureLine.source(self, width: Int, column: Int) -> Text {
  source_with_line("lines = 40\nwidth = {width}\ncolumns = * >{column}", @kind, @text())
}
