// One customer's statement, before it has been given any layout.
import ./money { Money }

pub data Customer { name: Text, street: Text, town: Text, account: Text }

// Neighboring rows with the same `group` share a heading and a subtotal.
pub data Row { group: Text, date: Text, reference: Text, description: Text, amount: Money }

pub data Statement { customer: Customer, opening: Money, rows: List<Row>, is_overdue: Bool = false }

pub fn Statement.closing(self) -> Money { @opening + @rows.sum(row => row.amount) }
