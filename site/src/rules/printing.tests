import ../helpers { plain_statement, small_source, statement_of, template_of }
import ./money { Money, pounds }

fn printed(template: Template, statement: Statement) -> List<PrintedPage> {
  print_pages(template, statement, layout.lay_out(template, statement))
}

fn PrintedPage.texts(self) -> List<Text> {
  @bands.flat_map(band => band.lines.map(line => line.text))
}

test "a group that runs over a break is headed again, under the total so far" {
  template = template_of([small_source, "[first header]", "Hello"])
  statement = Statement { ..plain_statement(7), opening: 10 }
  expect printed(template, statement).map(page => page.texts().join("/")) == [
    "Hello/Flour/Item 1 £1.00/Item 2 £1.00/Item 3 £1.00/Item 4 £1.00/Item 5 £1.00/Item 6 £1.00/"
      + "Carried £16.00/Page 1 of 2",
    "To Ada/Brought £16.00/More Flour/Item 7 £1.00/Subtotal £7.00/Pay £17.00/Page 2 of 2",
  ]
}

// Each band is padded, so that whether it wraps can depend on the figures in it.
fn padded_template(lines: Int, padding: Int) -> Template {
  pad = "x".repeat(padding)
  template_of([
    "[page]\nlines = {lines}\nwidth = 30",
    "[header]\n{pad} \{page} of \{pages}",
    "[brought forward]\n{pad} b/f \{balance}",
    "[group]\n{pad} \{group} \{balance}",
    "[row]\n\{reference} {pad} \{amount} \{balance}",
    "[subtotal]\n{pad} \{subtotal}",
    "[carried forward]\n{pad} c/f \{balance}",
    "[footer]\n^ Pay\n{pad} \{pages} \{balance}",
  ])
}

fn PrintedBand.words(self) -> List<Text> {
  @lines.flat_map(line => line.text.words().list().map(word => Text(word)))
}

type Group = flour | dairy

// The proofs are about the layout. This reads the same rules back from the printed text.
test "what's printed keeps the rules" (rows: List<(Group, i32)>, lines: u8, padding: u8) {
  template = padded_template(16 + lines % 10, padding % 28)
  statement = statement_of(5, rows.map(((group, pence)) => (group.name, Money.units(pence))))
  pages = printed(template, statement)

  var seen = 0, balance = statement.opening
  for index, page in pages {
    used = page.bands.sum(band => band.lines.sum(line => line.style.scale))
    expect page.spare_lines >= 0 and used + page.spare_lines == template.paper.lines
    expect page.bands.count(band => band.name.kind == :brought) == min(index, 1)
    expect page.bands.count(band => band.name.kind == :carried) == min(pages.size - 1 - index, 1)

    for at, band in page.bands {
      if band.name.kind == :group { expect page.bands[at + 1].name.kind == :row }
      if band.name.kind == :row {
        balance += statement.rows[seen].amount
        seen += 1
        expect band.words()[0] == "R{seen}"
      }

      if band.name.kind is :row | :brought | :carried | :footer {
        expect band.words().last() == pounds(balance)
      }
    }
  }

  expect seen == rows.size
}
