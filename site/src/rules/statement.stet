// One customer's statement, before it has been given any layout.
import ./money { Money }

pub data Customer { name: Text, street: Text, town: Text, account: Text }

// Neighboring rows with the same `group` share a heading and a subtotal.
pub data Row { group: Text, date: Text, reference: Text, description: Text, amount: Money }

pub data Statement { customer: Customer, opening: Money, rows: List<Row>, is_overdue: Bool = false }

pub fn Statement.closing(self) -> Money { @opening + @rows.sum(row => row.amount) }

// Whether rows[start..end] is the whole of one group.
pub spec fn Statement.is_group(self, start: Int, end: Int) -> Bool {
  if not (0 <= start < end <= @rows.size) { return false }
  group = @rows[start].group
  @rows.get(start - 1)?.group != group
    and @rows.get(end)?.group != group
    and every at in start..end { @rows[at].group == group }
}

// The sum of the group that the row at `at` is in.
pub fn Statement.group_total(self, at: Int) -> Money {
  claim every start in 0..=at {
    every end in at + 1..=@rows.size {
      if @is_group(start, end) { result == @rows[start..end].sum(row => row.amount) }
    }
  }

  group = @rows[at].group
  start = (@rows[..at].find_last_where(row => row.group != group) else -1) + 1
  count = @rows[start..].find_where(row => row.group != group) else (@rows.size - start)
  @rows[start..start + count].sum(row => row.amount)
}

// The lowest and the highest that the running balance gets.
pub fn Statement.balance_range(self) -> (Money, Money) {
  // Wherever a page breaks, the total that's carried is within it.
  claim every end in 0..=@rows.size {
    result.0 <= @opening + @rows[..end].sum(row => row.amount) <= result.1
  }

  var balance = @opening, lowest = @opening, highest = @opening
  for row in @rows {
    balance += row.amount
    (lowest, highest) = (min(lowest, balance), max(highest, balance))
  }

  (lowest, highest)
}

// The lowest and the highest that any run of neighboring rows adds up to. An empty run counts too.
pub fn Statement.page_total_range(self) -> (Money, Money) {
  // Wherever a page starts and ends, its total is within it.
  claim every end in 0..=@rows.size {
    every start in 0..=end {
      result.0 <= @rows[start..end].sum(row => row.amount) <= result.1
    }
  }

  var lowest: Money = 0, highest: Money = 0

  // The same, for just the runs that end at the row that's been reached.
  var low: Money = 0, high: Money = 0
  for at, row in @rows {
    invariant every start in 0..=at { low <= @rows[start..at].sum(it => it.amount) <= high }

    (low, high) = (min(low + row.amount, 0), max(high + row.amount, 0))
    (lowest, highest) = (min(lowest, low), max(highest, high))
  }

  (lowest, highest)
}
