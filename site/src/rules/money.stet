// Sums of money, and how they're written.

pub type Money = Decimal(2)

// This doesn't follow the reader's language, since the width of an amount can move a page break.
pub fn pounds(amount: Money) -> Text {
  // A line could break at a space.
  claim not result.has(' ')

  sign = if amount < 0 { "-" } else { "" }
  pence = amount.units.abs()
  "{sign}£{(pence / 100).with_commas()}.{(pence % 100).zero_pad(2)}"
}

expect pounds(0) == "£0.00"
expect pounds(1234.5) == "£1,234.50"
expect pounds(-0.07) == "-£0.07"
