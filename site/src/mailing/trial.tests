import ../helpers { statement_of }
import ../rules/money { Money, pounds }
import ../rules/printing { print_pages }
import ../template/template { BandKind, Field }

// Their figures are from 5 to 13 characters wide, and all but the first run over a page break.
fn varied_samples() -> List<Statement> {
  [0, 7, -4_321, 54_321, -654_321].map(pence => {
    rows = List.filled_by(if pence == 0 { 0 } else { 45 }, at => {
      (if at < 2 { "Flour" } else { "Dairy" }, Money.units(pence))
    })

    Statement { ..statement_of(Money.units(3 * pence), rows), is_overdue: true }
  })
}

type Sum = amount | balance | subtotal | opening | closing
type Wording = letters(u8) | wide_letter | space | figure(Sum)
type Wordings = List<Wording> where it.size <= 3
type Place = running | cell | left | right | title | title_left | title_right

// A line that prints a figure. The wording may touch it, and `beside` goes in the other cell or
// side.
data FigureLine {
  kind: BandKind,
  place: Place,
  before: Wordings,
  sum: Sum,
  after: Wordings,
  beside: Wordings,
}

fn written(wordings: [Wording], kind: BandKind) -> Text {
  wordings
    .map(wording => match wording {
      :letters(count) => "x".repeat(count % 32)
      :wide_letter => "円"
      :space => " "
      :figure(sum) => {
        field = Field.from_name(sum.name) else panic("each sum is a field")
        "\{{if kind.can_use(field) { sum.name } else { "balance" }}}"
      }
    })
    .join("")
}

fn FigureLine.text(self) -> Text {
  (own, other) = (written(@before + [:figure(@sum)] + @after, @kind), written(@beside, @kind))
  match @place {
    :running => own
    :cell => "| {other} | {own}"
    :left => "{own} >> {other}"
    :right => "{other} >> {own}"
    :title => "^ {own}"
    :title_left => "^ {own} >> {other}"
    :title_right => "^ {other} >> {own}"
  }
}

fn source_with(line: FigureLine, width: Int, column: Int) -> Text {
  var source = "[page]\nlines = 40\nwidth = {width}\ncolumns = * >{column}\n"
  for kind in BandKind.all {
    source.add("[{kind.label}]\n")
    if kind == line.kind { source.add("{line.text()}\n") }
    if kind == :row { source.add("\{amount}\n") }
    if kind is :brought | :carried { source.add("\{balance}\n") }
  }

  source
}

// Each figure, or piece of one, on a printed line.
fn figures_in(text: Str) -> List<Text> {
  spaced = text.replace("x", " ").replace("円", " ").replace("£", " £").replace("- £", " -£")
  spaced.words().list().map(word => Text(word))
}

fn is_whole(figure: Str) -> Bool {
  pounds(Money.read(figure.replace("£", "").replace(",", "")) else return false) == figure
}

fn printed_figures(run: Run, samples: [Statement]) -> List<Text> {
  var figures = List<Text>()
  for at, sample in samples {
    for page in print_pages(run.template, sample, run.outcomes[at].layout) {
      figures += page.bands.flat_map(band => band.lines.flat_map(line => figures_in(line.text)))
    }
  }

  figures
}

test "a template that runs prints every figure whole" (line: FigureLine, width: u8, column: u8) {
  samples = varied_samples()
  match try_source(source_with(line, 30 + width % 30, 2 + column % 15), samples) {
    :ran(run) => {
      figures = printed_figures(run, samples)
      expect figures.size > 180 and figures.filter(it => not is_whole(it)) == []
    }

    // Every other place has room for the widest figure.
    :refused(_) => expect line.place is :cell | :title_left | :title_right
  }
}
