import ./rules/money { Money }
import ./rules/statement { Customer, Row, Statement }
import ./template/parse { parse }
import ./template/template { Template }

// The rows are described as "Item 1", "Item 2" and so on.
pub fn statement_of(opening: Money, rows: [(Str, Money)]) -> Statement {
  Statement {
    customer: Customer { name: "Ada", street: "1 Mill Lane", town: "Leeds", account: "A-7" },
    opening,
    rows: List.filled_by(rows.size, at => Row {
      group: rows[at].0,
      date: "{at + 1} May",
      reference: "R{at + 1}",
      description: "Item {at + 1}",
      amount: rows[at].1,
    }),
  }
}

pub fn template_of(lines: [Str]) -> Template {
  parsed = parse(lines.join("\n"))
  if parsed.problems.first() is some(problem) { panic("{problem.message}") }
  parsed.template
}

// A page of ten lines, with a one-line header and foot. That leaves eight lines on the first page
// and seven on the others, less one if a total is carried forward.
pub const small_source = [
  "[page]", "lines = 10", "width = 30",
  "[header]", `To {customer}`,
  "[brought forward]", `Brought {balance}`,
  "[group]", `{group}`,
  "[group continued]", `More {group}`,
  "[row]", `{description} {amount}`,
  "[subtotal]", `Subtotal {subtotal}`,
  "[carried forward]", `Carried {balance}`,
  "[footer]", `Pay {closing}`,
  "[page footer]", `Page {page} of {pages}`,
].join("\n")

// A statement with one group, in which each row is for £1.
pub fn plain_statement(rows: Size) -> Statement {
  statement_of(0, List.filled(rows, ("Flour", Money.units(100))))
}
