import unicode { display_width }
import ../helpers {
  balances_of, groups_of, plain_statement, run_on_tall_enough_pages, small_source, statement_of,
  template_of,
}
import ../line_helpers { Place, Wording, written }
import ../template/template { BandKind, Field }
import ./money { Money, pounds }

fn printed(template: Template, statement: Statement) -> List<PrintedPage> {
  print_pages(template, statement, layout.lay_out(template, statement))
}

fn PrintedPage.texts(self) -> List<Text> {
  @bands.flat_map(band => band.lines.map(line => line.text))
}

test "a group that runs over a break is headed again, under the total so far" {
  template = template_of([small_source, "[first header]", "Hello"])
  statement = Statement { ..plain_statement(7), opening: 10 }
  expect printed(template, statement).map(page => page.texts().join("/")) == [
    "Hello/Flour/Item 1 £1.00/Item 2 £1.00/Item 3 £1.00/Item 4 £1.00/Item 5 £1.00/Item 6 £1.00/"
      + "Carried £16.00/Page 1 of 2",
    "To Ada/Brought £16.00/More Flour/Item 7 £1.00/Subtotal £7.00/Pay £17.00/Page 2 of 2",
  ]
}

// Each band is padded, so that whether it wraps can depend on the figures in it.
fn padded_template(lines: Int, padding: Int) -> Template {
  pad = "x".repeat(padding)
  template_of([
    "[page]\nlines = {lines}\nwidth = 30",
    "[header]\n{pad} \{page} of \{pages}",
    "[brought forward]\n{pad} b/f \{balance}",
    "[group]\n{pad} \{group} \{balance}",
    "[row]\n\{reference} {pad} \{amount} \{balance}",
    "[subtotal]\n{pad} \{subtotal}",
    "[carried forward]\n{pad} c/f \{balance}",
    "[footer]\n^ Pay\n{pad} \{pages} \{balance}",
  ])
}

test "a page's total counts just its own rows, wherever it stands" {
  source = small_source
    .replace(`To {customer}`, `Top {page_total}`)
    .replace(`{description} {amount}`, `{amount} of {page_total}`)
    .replace(`Page {page} of {pages}`, `{page_total} >> {page_total}`)
  statement = statement_of(500, List.filled(6, ("Flour", Money.units(100))) + [("Flour", -2.5)])
  pages = printed(template_of([source]), statement)
  expect pages.map(page => page.texts().join("/").words().list().join(" ")) == [
    "Top £6.00/Flour/{"£1.00 of £6.00/".repeat(6)}Carried £506.00/£6.00 £6.00",
    "Top -£2.50/Brought £506.00/More Flour/-£2.50 of -£2.50/Subtotal £3.50/Pay £503.50/"
      + "-£2.50 -£2.50",
  ]
}

fn PrintedBand.words(self) -> List<Text> {
  @lines.flat_map(line => line.text.words().list().map(word => Text(word)))
}

type Group = flour | dairy

// The proofs are about the layout. This reads the same rules back from the printed text.
test "what's printed keeps the rules" (rows: List<(Group, i32)>, lines: u8, padding: u8) {
  template = padded_template(16 + lines % 10, padding % 28)
  statement = statement_of(5, rows.map(((group, pence)) => (group.name, Money.units(pence))))
  pages = printed(template, statement)

  var seen = 0, balance = statement.opening
  for index, page in pages {
    used = page.bands.sum(band => band.lines.sum(line => line.style.scale))
    expect page.spare_lines >= 0 and used + page.spare_lines == template.paper.lines
    expect page.bands.count(band => band.name.kind == :brought) == min(index, 1)
    expect page.bands.count(band => band.name.kind == :carried) == min(pages.size - 1 - index, 1)

    for at, band in page.bands {
      if band.name.kind == :group { expect page.bands[at + 1].name.kind == :row }
      if band.name.kind == :row {
        balance += statement.rows[seen].amount
        seen += 1
        expect band.words()[0] == "R{seen}"
      }

      if band.name.kind is :row | :brought | :carried | :footer {
        expect band.words().last() == pounds(balance)
      }
    }
  }

  expect seen == rows.size
}

type Wordings = List<Wording> where it.size <= 4

// A band's first line lists its fields, and this is its second.
data Design { place: Place, own: Wordings, other: Wordings }

fn Design.line(self, kind: BandKind) -> Text {
  @place.line("o{written(@own, kind, Field.all)}", written(@other, kind, Field.all))
}

fn listed_fields(kind: BandKind) -> Text {
  own = match kind.scope {
    :statement => `{customer} {opening} {closing}`
    :group => `{group} {subtotal}`
    :row => `{reference} {amount}`
  }

  "{kind.name}: {own} \{balance} \{page_total} p\{page}/\{pages}"
}

fn designed_template(
  bands: [(BandKind, Design)],
  lines: Int,
  width: Int,
  kept: (u8, u8, u8),
) -> Template {
  var source: List<Text> = ["[page]\nlines = {lines}\nwidth = {width}\ncolumns = * >14"]
  source.push("keep heading = {1 + kept.0 % 9}")
  source.push("keep subtotal = {kept.1 % 10}\nkeep footer = {kept.2 % 10}")
  for at, (kind, design) in bands {
    source.push("[{kind.label}]\n{at} {listed_fields(kind)}")
    source.push(design.line(kind))
  }

  template_of([source.join("\n")])
}

// What a reader should find, worked out from the Guide. `band` is a position in the template.
data Due { band: Int?, balance: Money, row: Int? = none }

fn due_body(kinds: [BandKind], statement: Statement) -> List<Due> {
  balances = balances_of(statement)
  var due = List<Due>()
  for (first, last) in groups_of(statement) {
    due.push(Due { band: kinds.find(:group), balance: balances[first], row: first })
    for row in first..=last {
      due.push(Due { band: kinds.find(:row), balance: balances[row + 1], row })
    }

    due.push(Due { band: kinds.find(:subtotal), balance: balances[last + 1], row: last })
  }

  balance = balances[statement.rows.size]
  for band, kind in kinds {
    if kind == :notice or (kind == :overdue_notice and statement.is_overdue) {
      due.push(Due { band, balance })
    }
  }

  due.push(Due { band: kinds.find(:footer), balance })
  due.filter(it => it.band is not none)
}

// The page that has `body[start..end]`, with all that frames it.
fn due_page(
  kinds: [BandKind],
  statement: Statement,
  start: Int,
  end: Int,
  page: Int,
  pages: Int,
) -> List<Due> {
  all = due_body(kinds, statement)
  (brought, carried) = (
    all[..start].last()?.balance else statement.opening,
    all[..end].last()?.balance else statement.opening,
  )
  header = if page == 1 and kinds.has(:first_header) { BandKind.first_header } else { :header }
  var due: List<Due> = [Due { band: kinds.find(header), balance: brought }]
  if page > 1 {
    due.push(Due { band: kinds.find(:brought), balance: brought })
  }

  if start < end
      and all[start].band == kinds.find(:row)
      and not groups_of(statement).any(group => all[start].row == group.0) {
    heading = if kinds.has(:continued) { BandKind.continued } else { :group }
    due.push(Due { band: kinds.find(heading), balance: brought, row: all[start].row })
  }

  due.extend(all[start..end])
  if page < pages {
    due.push(Due { band: kinds.find(:carried), balance: carried })
  }

  due.push(Due { band: kinds.find(:page_footer), balance: carried })
  due.filter(it => it.band is not none)
}

fn Due.values(self, statement: Statement) -> List<(Field, Text)> {
  (customer, balances) = (statement.customer, balances_of(statement))
  var values: List<(Field, Text)> = [
    (:customer, customer.name),
    (:street, customer.street),
    (:town, customer.town),
    (:account, customer.account),
    (:opening, pounds(balances[0])),
    (:balance, pounds(@balance)),
    (:closing, pounds(balances[statement.rows.size])),
  ]
  at = @row else return values
  row = statement.rows[at]
  (first, last) = groups_of(statement).first_where(it => at <= it.1) else panic("a row has a group")
  values.append([
    (:group, row.group),
    (:subtotal, pounds(balances[last + 1] - balances[first])),
    (:date, row.date),
    (:reference, row.reference),
    (:description, row.description),
    (:amount, pounds(row.amount)),
  ])
  values
}

// The fields that have one value all over a page, which has the bands `due`.
fn page_values(
  due: [Due],
  kinds: [BandKind],
  statement: Statement,
  page: Int,
  pages: Int,
) -> List<(Field, Text)> {
  rows = due.filter(it => it.band == kinds.find(:row)).filter_map(it => it.row)
  total = rows.sum(row => statement.rows[row].amount)
  [(:page, "{page}"), (:pages, "{pages}"), (:page_total, pounds(total))]
}

fn Due.filled(self, wording: Str, statement: Statement, of_page: List<(Field, Text)>) -> Text {
  var text = Text(wording)
  for (field, value) in of_page + @values(statement) {
    text = text.replace("\{{field.name}}", value)
  }

  text.replace(" ", "")
}

// These are always there, and the rest of a template is drawn.
const required: List<BandKind> = [:row, :brought, :carried]

data Choices {
  left_out: List<BandKind>,
  more_notices: List<Bool>,
  usual: Design,
  unusual: List<(BandKind, Design)>,
} where left_out.size <= 8 and more_notices.size <= 3

fn Choices.bands(self) -> List<(BandKind, Design)> {
  notices =
    @more_notices.map(is_overdue => if is_overdue { BandKind.overdue_notice } else { :notice })
  kinds = notices + BandKind.all.filter(kind => required.has(kind) or not @left_out.has(kind))
  kinds.map(kind => (kind, @unusual.first_where(it => it.0 == kind)?.1 else @usual))
}

// Each is a few rows of the same group and amount.
type Orders = List<(Group, i16, u8)> where it.size <= 8

test "every page of any template reads as the Guide says" (
  choices: Choices,
  orders: Orders,
  is_overdue: Bool,
  lines: u8,
  width: u8,
  kept: (u8, u8, u8),
) {
  rows = orders.flat_map(
    ((group, pence, count)) => List.filled(1 + count % 6, (group.name, Money.units(Int(pence) * 9)))
  )
  statement = Statement { ..statement_of(5, rows), is_overdue }
  bands = choices.bands()
  designed = designed_template(bands, 10 + Int(lines) % 50, 56 + Int(width) % 20, kept)
  run = run_on_tall_enough_pages(designed, [statement])
  (paper, pages) =
    (run.template.paper, print_pages(run.template, statement, run.outcomes[0].layout))

  // An optional notice that's been taken reads like any other.
  kinds = List.filled_by(bands.size, at => {
    is_taken = bands[at].0 == :optional_notice and not run.outcomes[0].layout.left_out[at]
    if is_taken { BandKind.notice } else { bands[at].0 }
  })

  var start = 0
  for index, page in pages {
    all_lines = page.bands.flat_map(band => band.lines)
    expect page.spare_lines >= 0
    expect all_lines.sum(line => line.style.scale) + page.spare_lines == paper.lines
    expect all_lines.filter(line => display_width(line.text) * line.style.scale > paper.width) == []

    // Only the number of bands on a page is taken from what was printed.
    var end = start, due = due_page(kinds, statement, start, start, index + 1, pages.size)
    while due.size < page.bands.size {
      end += 1
      due = due_page(kinds, statement, start, end, index + 1, pages.size)
    }

    expect page.bands.map(band => run.template.position_of(band.name)) == due.map(it => it.band)
    of_page = page_values(due, kinds, statement, index + 1, pages.size)
    for at, band in page.bands {
      position = due[at].band else panic("a band that's left out isn't due")
      (kind, design) = bands[position]
      fields = due[at].filled("{position} {listed_fields(kind)}", statement, of_page)
      unmarked = design.line(kind).replace("|", "").replace(">>", "").replace("^", "")
      wording = due[at].filled(unmarked, statement, of_page)
      text = band.words().join("")
      expect text.first_bytes(fields.size) == fields

      // Cells that wrap side by side mix their letters.
      expect text[fields.size..].char_list().sorted() == wording.char_list().sorted()
    }

    start = end
  }

  expect start == due_body(kinds, statement).size
}
