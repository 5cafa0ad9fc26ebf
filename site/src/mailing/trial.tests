import ../helpers { statement_of }
import ../rules/money { Money, pounds }
import ../rules/printing { print_pages }
import ../template/template { BandKind, Field }
import ./samples { make_samples }

// Their figures are from 5 to 13 characters wide, and all but the first run over a page break.
fn varied_samples() -> List<Statement> {
  [0, 7, -4_321, 54_321, -654_321].map(pence => {
    rows = List.filled_by(if pence == 0 { 0 } else { 45 }, at => {
      (if at < 2 { "Flour" } else { "Dairy" }, Money.units(pence))
    })

    Statement { ..statement_of(Money.units(3 * pence), rows), is_overdue: true }
  })
}

type Sum = amount | balance | subtotal | opening | closing
type Wording = letters(u8) | wide_letter | space | figure(Sum)
type Wordings = List<Wording> where it.size <= 3
type Place = running | cell | left | right | title | title_left | title_right

// A line that prints a figure. The wording may touch it, and `beside` goes in the other cell or
// side.
data FigureLine {
  kind: BandKind,
  place: Place,
  before: Wordings,
  sum: Sum,
  after: Wordings,
  beside: Wordings,
}

fn written(wordings: [Wording], kind: BandKind) -> Text {
  wordings
    .map(wording => match wording {
      :letters(count) => "x".repeat(count % 32)
      :wide_letter => "円"
      :space => " "
      :figure(sum) => {
        field = Field.from_name(sum.name) else panic("each sum is a field")
        "\{{if kind.can_use(field) { sum.name } else { "balance" }}}"
      }
    })
    .join("")
}

fn FigureLine.text(self) -> Text {
  (own, other) = (written(@before + [:figure(@sum)] + @after, @kind), written(@beside, @kind))
  match @place {
    :running => own
    :cell => "| {other} | {own}"
    :left => "{own} >> {other}"
    :right => "{other} >> {own}"
    :title => "^ {own}"
    :title_left => "^ {own} >> {other}"
    :title_right => "^ {other} >> {own}"
  }
}

fn source_with(line: FigureLine, width: Int, column: Int) -> Text {
  var source = "[page]\nlines = 40\nwidth = {width}\ncolumns = * >{column}\n"
  for kind in BandKind.all {
    source.add("[{kind.label}]\n")
    if kind == line.kind { source.add("{line.text()}\n") }
    if kind == :row { source.add("\{amount}\n") }
    if kind is :brought | :carried { source.add("\{balance}\n") }
  }

  source
}

// Each figure, or piece of one, on a printed line.
fn figures_in(text: Str) -> List<Text> {
  spaced = text.replace("x", " ").replace("円", " ").replace("£", " £").replace("- £", " -£")
  spaced.words().list().map(word => Text(word))
}

fn is_whole(figure: Str) -> Bool {
  pounds(Money.read(figure.replace("£", "").replace(",", "")) else return false) == figure
}

fn printed_figures(run: Run, samples: [Statement]) -> List<Text> {
  var figures = List<Text>()
  for at, sample in samples {
    for page in print_pages(run.template, sample, run.outcomes[at].layout) {
      figures += page.bands.flat_map(band => band.lines.flat_map(line => figures_in(line.text)))
    }
  }

  figures
}

test "a template that runs prints every figure whole" (line: FigureLine, width: u8, column: u8) {
  samples = varied_samples()
  match try_source(source_with(line, 30 + width % 30, 2 + column % 15), samples) {
    :ran(run) => {
      figures = printed_figures(run, samples)
      expect figures.size > 180 and figures.filter(it => not is_whole(it)) == []
    }

    // Every other place has room for the widest figure.
    :refused(_) => expect line.place is :cell | :title_left | :title_right
  }
}

const example: Str = embed "../starter.txt"
const least = "[row]\n\{amount}\n[brought forward]\n\{balance}\n[carried forward]\n\{balance}"

fn mistakes_in(source: Str) -> List<Text> {
  :refused(problems) = try_source(source, make_samples(1)) else return []
  problems.map(problem => "{problem.line else 0}: {problem.message.cut('.').0}")
}

// What the sample of `rows` rows prints for the bands of one kind.
fn printed_lines(source: Str, rows: Int, kind: BandKind) -> List<Text> {
  samples = make_samples(1)
  :ran(run) = try_source(source, samples) else panic("the template has a mistake")
  print_pages(run.template, samples[rows], run.outcomes[rows].layout)
    .flat_map(page => page.bands.filter(band => band.name.kind == kind))
    .flat_map(band => band.lines.map(line => line.text))
}

test "each line that's too narrow is listed once, in order, with its widest figure" {
  expect mistakes_in(example) == []
  expect mistakes_in(example.replace(">9 >10", ">5 >5")) == [
    `30: {opening} needs 9 characters and has 5`,
    `38: {balance} needs 10 characters and has 5`,
    `49: {balance} needs 10 characters and has 5`,
    `52: {subtotal} needs 9 characters and has 5`,
    `56: {balance} needs 10 characters and has 5`,
  ]
}

test "a title's figure needs room on every sample" {
  source = "[page]\nwidth = 33\n{least}\n[footer]\n# The slip\n^ To pay >> \{closing}"
  expect mistakes_in(source) == [`11: {closing} needs 10 characters and has 9`]
  expect printed_lines(source.replace("33", "34"), 167, :footer) == ["To pay £11,348.45"]
}

// Of the title's 15 characters, "Bakery" leaves 8, and a longer name leaves 7.
test "a figure to the left of >> is reported with the least room that it gets" {
  expect mistakes_in("[subtotal]\n^ \{closing} >> \{group}\n[page]\nwidth = 30\n{least}")
    == [`2: {closing} needs 10 characters and has 7`]
}

test "a narrow column isn't mistaken for a band that's too tall" {
  source = "[page]\nlines = 10\ncolumns = 2\n{least.replace("\{", "| \{")}"
  expect mistakes_in(source) == [
    `5: {amount} needs 7 characters and has 2`,
    `7: {balance} needs 10 characters and has 2`,
    `9: {balance} needs 10 characters and has 2`,
  ]
}

test "a figure moves whole to the next line, and other words still split" {
  added = "{"x".repeat(60)} \{closing}\n{"x".repeat(70)}\n"
  source = example.replace("the day before.\n", "the day before.\n{added}")
  expect printed_lines(source, 56, :notice)[4..]
    == ["x".repeat(60), "£2,126.31", "x".repeat(64), "x".repeat(6)]
}

// The room that's kept for the widest balance runs on to a blank line.
test "the first header's balance only has to fit as the opening one" {
  source = "[page]\ncolumns = 9 12\n[first header]\n| \{balance} | b/f\{balance}\n{least}"
  opening = pounds(make_samples(1)[167].opening)
  expect printed_lines(source, 167, :first_header) == ["{opening} b/f{opening}", ""]
}
