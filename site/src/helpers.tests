import unicode
import ./mailing/run { Run, run_samples }
import ./rules/money { Money }
import ./rules/statement { Customer, Row, Statement }
import ./template/parse { parse }
import ./template/template { BandKind, Problem, Template }

// The rows are described as "Item 1", "Item 2" and so on.
pub fn statement_of(opening: Money, rows: [(Str, Money)]) -> Statement {
  Statement {
    customer: Customer { name: "Ada", street: "1 Mill Lane", town: "Leeds", account: "A-7" },
    opening,
    rows: List.filled_by(rows.size, at => Row {
      group: rows[at].0,
      date: "{at + 1} May",
      reference: "R{at + 1}",
      description: "Item {at + 1}",
      amount: rows[at].1,
    }),
  }
}

pub fn template_of(lines: [Str]) -> Template {
  parsed = parse(lines.join("\n"))
  if parsed.problems.first() is some(problem) { panic("{problem.message}") }
  parsed.template
}

// Each mistake as "line: message". One that has no line is on line 0.
pub fn listed(problems: [Problem]) -> List<Text> {
  problems.map(problem => "{problem.line else 0}: {problem.message}")
}

// The same, with just the first sentence of each.
pub fn listed_briefly(problems: [Problem]) -> List<Text> {
  listed(problems).map(mistake => Text(mistake.cut('.').0))
}

pub fn problems_in(source: Str) -> List<Text> { listed(parse(source).problems) }

// The least that a template can have.
pub const smallest_source =
  "[row]\n\{amount}\n[brought forward]\n\{balance}\n[carried forward]\n\{balance}"

// A band that has `first`, and then this many lines of wording.
pub fn plain_band(kind: BandKind, lines: Int, first: Str = "") -> Text {
  "[{kind.label}]\n{first}{"x\n".repeat(lines)}"
}

// A page of ten lines, with a one-line header and foot. That leaves eight lines on the first page
// and seven on the others, less one if a total is carried forward.
pub const small_source = [
  "[page]", "lines = 10", "width = 30",
  "[header]", `To {customer}`,
  "[brought forward]", `Brought {balance}`,
  "[group]", `{group}`,
  "[group continued]", `More {group}`,
  "[row]", `{description} {amount}`,
  "[subtotal]", `Subtotal {subtotal}`,
  "[carried forward]", `Carried {balance}`,
  "[footer]", `Pay {closing}`,
  "[page footer]", `Page {page} of {pages}`,
].join("\n")

// A statement with one group, in which each row is for £1.
pub fn plain_statement(rows: Size) -> Statement {
  statement_of(0, List.filled(rows, ("Flour", Money.units(100))))
}

// Their figures are from 5 to 13 characters wide, and all but the first run over a page break.
pub fn varied_samples() -> List<Statement> {
  [0, 7, -4_321, 54_321, -654_321].map(pence => {
    rows = List.filled_by(if pence == 0 { 0 } else { 45 }, at => {
      (if at < 2 { "Flour" } else { "Dairy" }, Money.units(pence))
    })

    Statement { ..statement_of(Money.units(3 * pence), rows), is_overdue: true }
  })
}

// The balance before each row, and then after the last.
pub fn balances_of(statement: Statement) -> List<Money> {
  var balances: List<Money> = [statement.opening]
  for at, row in statement.rows { balances.push(balances[at] + row.amount) }
  balances
}

// The positions of each group's first and last rows.
pub fn groups_of(statement: Statement) -> List<(Int, Int)> {
  var groups = List<(Int, Int)>()
  for at, row in statement.rows {
    if at == 0 or statement.rows[at - 1].group != row.group { groups.push((at, at)) }
    groups[groups.size - 1].1 = at
  }

  groups
}

// A generated band may fit on no page, so this lengthens the page until it does.
pub fn run_on_tall_enough_pages(take template: Template, samples: [Statement]) -> Run {
  loop {
    return run_samples(template, samples) catch refusal {
      is_too_tall = refusal.problems()[0].message.ends_with("give the page more lines.")
      if not is_too_tall or template.paper.lines > 1000 { fail refusal }
      template.paper.lines += template.paper.lines / 4
      continue
    }
  }
}

// Every character of one of Unicode's categories, scripts or properties.
pub fn characters_of(property: Str) -> List<Char> {
  var found = List<Char>()
  for range in (unicode.property_ranges(property) else panic("Unicode has this")).chunks(2) {
    for code in range[0]..=range[1] {
      found.push(Char.of(u32(code)) else panic("none is a surrogate"))
    }
  }

  found
}
