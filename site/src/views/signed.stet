// Differences, written with their signs.
import ../rules/money { Money, pounds }

pub fn signed_number(number: Int) -> Text { sign_of(number) + number.abs().with_commas() }

pub fn signed_sheets(sheets: Int) -> Text {
  "{signed_number(sheets)} {if sheets.abs() == 1 { "sheet" } else { "sheets" }}"
}

pub fn signed_pounds(amount: Money) -> Text { sign_of(amount.units) + pounds(amount.abs()) }

fn sign_of(number: Int) -> Text {
  if number > 0 { "+" } else if number < 0 { "−" } else { "" }
}

expect signed_sheets(-1) == "−1 sheet"
expect signed_sheets(2400) == "+2,400 sheets"
expect signed_pounds(-0.5) == "−£0.50"
