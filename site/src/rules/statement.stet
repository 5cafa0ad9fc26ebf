// One customer's statement, before it has been given any layout.
import ./money { Money }

pub data Customer { name: Text, street: Text, town: Text, account: Text }

// Neighboring rows with the same `group` share a heading and a subtotal.
pub data Row { group: Text, date: Text, reference: Text, description: Text, amount: Money }

pub data Statement { customer: Customer, opening: Money, rows: List<Row>, is_overdue: Bool = false }

pub fn Statement.closing(self) -> Money { @opening + @rows.sum(row => row.amount) }

// The sum of the group that the row at `at` is in.
pub fn Statement.group_total(self, at: Int) -> Money {
  group = @rows[at].group
  start = (@rows[..at].find_last_where(row => row.group != group) else -1) + 1
  count = @rows[start..].find_where(row => row.group != group) else (@rows.size - start)
  @rows[start..start + count].sum(row => row.amount)
}

// The lowest and the highest that the running balance gets.
pub fn Statement.balance_range(self) -> (Money, Money) {
  var balance = @opening, lowest = @opening, highest = @opening
  for row in @rows {
    balance += row.amount
    (lowest, highest) = (min(lowest, balance), max(highest, balance))
  }

  (lowest, highest)
}
