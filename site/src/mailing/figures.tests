// A figure prints whole, or its line is a mistake.
import unicode { display_width }
import ../helpers {
  balances_of, groups_of, run_on_tall_enough_pages, small_source, smallest_source, statement_of,
  template_of, varied_samples,
}
import ../line_helpers { FigureLine, Place }
import ../rules/money { Money, pounds }
import ../rules/printing { print_pages }
import ../rules/statement { Statement }
import ../starter { example_source }
import ../template/template { BandKind }
import ./run { Run }
import ./run_helpers { mistakes_in, printed_lines, try_source }

// Each figure, or piece of one, on a printed line.
fn figures_in(text: Str) -> List<Text> {
  unworded = text.replace("x", " ").replace("円", " ").replace("❤\u{fe0f}", " ")
  spaced = unworded.replace("£", " £").replace("- £", " -£")
  spaced.words().list().map(word => Text(word))
}

fn is_whole(figure: Str) -> Bool {
  pounds(Money.read(figure.replace("£", "").replace(",", "")) else return false) == figure
}

fn printed_figures(run: Run, samples: [Statement]) -> List<Text> {
  var figures = List<Text>()
  for at, sample in samples {
    for page in print_pages(run.template, sample, run.outcomes[at].layout) {
      figures += page.bands.flat_map(band => band.lines.flat_map(line => figures_in(line.text)))
    }
  }

  figures
}

// The sums that a band shows at one place in a statement. `balance_room` is kept for its balance,
// which is judged as `balance_needs` wide. `page_total_room` is both kept and judged.
data Sums {
  opening: Money,
  closing: Money,
  balance_room: Int,
  balance_needs: Int,
  page_total_room: Int,
  subtotal: Money = 0,
  amount: Money = 0,
}

fn width_of(sum: Money) -> Int { pounds(sum).char_count() }

fn Sums.at(self, balance: Money) -> Sums {
  Sums { ..self, balance_room: width_of(balance), balance_needs: width_of(balance) }
}

fn widest_run(balances: [Money]) -> Int {
  var widest = 0
  for end, last in balances {
    for first in balances[..end + 1] { widest = max(widest, width_of(last - first)) }
  }

  widest
}

// Every place at which README.md says that a band's figures are judged.
fn judged_sums(kind: BandKind, sample: Statement) -> List<Sums> {
  balances = balances_of(sample)
  (opening, closing) = (balances[0], balances[sample.rows.size])
  widest = balances.map(width_of).max() else 0
  frame = Sums {
    opening,
    closing,
    balance_room: widest,
    balance_needs: widest,
    page_total_room: widest_run(balances),
  }

  if kind == :first_header { return [frame.at(opening)] }
  if kind is :header | :brought | :carried | :page_footer { return [frame] }
  if kind is :notice | :overdue_notice | :optional_notice | :footer { return [frame.at(closing)] }

  groups_of(sample).flat_map(((first, last)) => {
    group = Sums { ..frame, subtotal: balances[last + 1] - balances[first] }
    sums: List<Sums> = match kind {
      :continued => [group]
      :group => [group.at(balances[first])]
      :subtotal => [group.at(balances[last + 1])]
      else => List.filled_by(last + 1 - first, nth => {
        Sums { ..group.at(balances[first + nth + 1]), amount: sample.rows[first + nth].amount }
      })
    }

    sums
  })
}

// Each field, with the characters that it needs and those that it takes.
fn Sums.fields(self) -> List<(Text, Int, Int)> {
  [
    (`{opening}`, width_of(@opening), width_of(@opening)),
    (`{closing}`, width_of(@closing), width_of(@closing)),
    (`{subtotal}`, width_of(@subtotal), width_of(@subtotal)),
    (`{amount}`, width_of(@amount), width_of(@amount)),
    (`{balance}`, @balance_needs, @balance_room),
    (`{page_total}`, @page_total_room, @page_total_room),
  ]
}

fn Sums.needs(self, wording: Str) -> Int {
  @fields().filter(field => wording.contains(field.0)).map(field => field.1).max() else 0
}

fn Sums.length(self, wording: Str) -> Int {
  display_width(wording)
    + @fields().sum(((name, _, takes)) => wording.count(name) * (takes - name.size))
}

// The room on each side of a >>. A side that needs less than its half leaves the rest to the other.
fn shares(left: Int, right: Int, width: Int) -> (Int, Int) {
  if left == 0 or right == 0 { return (width, width) }
  (left_half, right_half) = ((width - 1) / 2, width / 2)
  (width - 1 - min(right, right_half), width - 1 - min(left, left_half))
}

// What the widest figure in each cell or side needs, and what it has.
fn rooms_on(line: FigureLine, sums: Sums, width: Int, column: Int) -> List<(Int, Int)> {
  (own, other) = (line.own(), line.other())
  across = if line.place is :title | :title_left | :title_right { width / 2 } else { width }
  if line.place is :running | :title { return [(sums.needs(own), across)] }
  if line.place == :cell {
    return [(sums.needs(other), width - 1 - column), (sums.needs(own), column)]
  }

  (left, right) = if line.place is :left | :title_left { (own, other) } else { (other, own) }
  has = shares(sums.length(left.trim_end()), sums.length(right.trim()), across)
  [(sums.needs(left), has.0), (sums.needs(right), has.1)]
}

// How the line's mistake should be worded, if it has one.
fn mistake_on(line: FigureLine, samples: [Statement], width: Int, column: Int) -> Text? {
  rooms = samples
    .flat_map(it => judged_sums(line.kind, it))
    .flat_map(it => rooms_on(line, it, width, column))
  (needs, has) = try rooms.filter(it => it.0 > it.1).max_by(it => (it.0, -it.1))
  "needs {needs} characters and has {has}."
}

test "a figure prints whole if it has room, and is refused if not" (
  line: FigureLine,
  spare: u8,
  size: u8,
) {
  (samples, width, column) = (varied_samples(), 30 + Int(spare) % 30, 2 + Int(size) % 15)
  source = line.source(width, column)
  expected = mistake_on(line, samples, width, column)
  run = run_on_tall_enough_pages(template_of([source]), samples) catch refusal {
    [problem] = refusal.problems() else panic("only one line can be too narrow")
    expect expected is some(mistake) and problem.message.contains(mistake)
    expect problem.line is some(number) and source.lines()[number - 1] == line.text()
    return
  }

  expect expected == none
  expect run.template.paper.lines == 40 or line.place is :cell | :title_left | :title_right
  figures = printed_figures(run, samples)
  expect figures.size > 180 and figures.filter(it => not is_whole(it)) == []
}

test "a figure that has just enough room is accepted, and one with less isn't" {
  (kind, place) = (each(BandKind.all), each(Place.cell, :title_left, :title_right))
  line = FigureLine { kind, place, before: [], sum: :closing, after: [], beside: [:letters(3)] }
  samples = varied_samples()
  expect try_source(line.source(32, 12), samples) is :ran(_)
  expect try_source(line.source(31, 11), samples) is :refused([problem])
    and problem.message.starts_with(`{closing} needs 12 characters and has 11.`)
}

// The balance is never wider than -£900.00, and the returns add up to -£1,800.00.
test "in every band, a page's total needs the room of the widest run of rows" {
  kind = each(BandKind.all)
  line = FigureLine { kind, place: :cell, before: [], sum: :page_total, after: [], beside: [] }
  rows: List<(Str, Money)> = [("Flour", 900), ("Flour", -900), ("Flour", -900), ("Flour", 900)]
  samples = [Statement { ..statement_of(0, rows), is_overdue: true }]
  expect try_source(line.source(30, 10), samples) is :ran(_)
  expect try_source(line.source(30, 9), samples) is :refused([problem])
    and problem.message.starts_with(`{page_total} needs 10 characters and has 9.`)
}

test "each line that's too narrow is listed once, in order, with its widest figure" {
  expect mistakes_in(example_source) == []
  expect mistakes_in(example_source.replace(">9 >10", ">5 >5")) == [
    `30: {opening} needs 9 characters and has 5`,
    `38: {balance} needs 10 characters and has 5`,
    `49: {balance} needs 10 characters and has 5`,
    `52: {subtotal} needs 9 characters and has 5`,
    `56: {balance} needs 10 characters and has 5`,
  ]
}

test "a title's figure needs room on every sample" {
  source = "[page]\nwidth = 33\n{smallest_source}\n[footer]\n# The slip\n^ To pay >> \{closing}"
  expect mistakes_in(source) == [`11: {closing} needs 10 characters and has 9`]
  expect printed_lines(source.replace("33", "34"), 167, :footer) == ["To pay £11,348.45"]
}

// Of the title's 15 characters, "Bakery" leaves 8, and a longer name leaves 7.
test "a figure to the left of >> is reported with the least room that it gets" {
  expect mistakes_in("[subtotal]\n^ \{closing} >> \{group}\n[page]\nwidth = 30\n{smallest_source}")
    == [`2: {closing} needs 10 characters and has 7`]
}

test "a narrow column isn't mistaken for a band that's too tall" {
  source = "[page]\nlines = 10\ncolumns = 2\n{smallest_source.replace("\{", "| \{")}"
  expect mistakes_in(source) == [
    `5: {amount} needs 7 characters and has 2`,
    `7: {balance} needs 10 characters and has 2`,
    `9: {balance} needs 10 characters and has 2`,
  ]
}

test "an optional notice that's too tall is no mistake, but its figures are still judged" {
  tall = "[optional notice]\nOrder online.{"\nOrder online.".repeat(59)}\n[overdue notice]"
  source = example_source.replace("[overdue notice]", tall)
  expect mistakes_in(source) == [] and printed_lines(source, 0, :optional_notice) == []

  narrow = source.replace("notice]\nOrder online.", "notice]\n| \{closing}")
  expect mistakes_in(narrow) == [`10: {closing} needs 10 characters and has 6`]

  // It's listed along with the other lines that are too narrow, and not once they're mended.
  expect mistakes_in(narrow.replace(">9 >10", ">9 >9")).map(it => Text(it.cut(':').0))
    == ["10", "99", "110", "117"]
}

test "a figure moves whole to the next line, and other words still split" {
  added = "{"x".repeat(60)} \{closing}\n{"x".repeat(70)}\n"
  source = example_source.replace("the day before.\n", "the day before.\n{added}")
  expect printed_lines(source, 56, :notice)[4..]
    == ["x".repeat(60), "£2,126.31", "x".repeat(64), "x".repeat(6)]
}

// It takes no room after a digit, and two places after the padding of a narrower balance.
test "a skin tone straight after a carried total can't overfill a page" {
  source = small_source.replace(`Carried {balance}`, "{"x".repeat(22)} \{balance}🏽")
  falling = statement_of(10, List.filled(9, ("Flour", Money.units(-100))))
  expect try_source(source, [falling]) is :refused([problem])
    and problem.line == 17
    and problem.message.contains("U+1F3FD")
}
