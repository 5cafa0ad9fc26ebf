// How a change to the template alters the same mailing.
import ../rules/money { Money }
import ./envelopes { Batch, Rates, tally }

// `gaining`, `losing` and `outgrowing` count the statements that gain a sheet, that lose one, and
// that need a larger envelope. A change can lengthen some statements and shorten others.
pub data Difference {
  sheets: Int,
  cost: Money,
  gaining: Int = 0,
  losing: Int = 0,
  outgrowing: Int = 0,
}

pub fn compare(before: [Batch], after: [Batch], rates: Rates) -> Difference {
  require before.size == after.size

  (earlier, later) = (tally(before, rates).overall(), tally(after, rates).overall())
  var difference = Difference {
    sheets: later.sheets - earlier.sheets,
    cost: later.cost - earlier.cost,
  }

  for at, batch in after {
    (was, now) = (before[at].sheets_each, batch.sheets_each)
    if now > was { difference.gaining += batch.statements }
    if now < was { difference.losing += batch.statements }
    if Int(rates.envelope_for(now)) > Int(rates.envelope_for(was)) {
      difference.outgrowing += batch.statements
    }
  }

  difference
}

test "gains and losses are counted apart" {
  counts = [(1000, 1, 1), (100, 1, 2), (10, 3, 5), (1, 2, 1)]
  before = counts.map(it => Batch { statements: it.0, sheets_each: it.1 })
  after = counts.map(it => Batch { statements: it.0, sheets_each: it.2 })
  expect compare(before, after, Rates {})
    == Difference { sheets: 119, cost: 15.65, gaining: 110, losing: 1, outgrowing: 100 }
}
