// Sorts a mailing into envelopes, and adds up its sheets and its cost.
import json { Json }
import ../rules/money { Money }

pub table Envelope | label: Str {
  dl               | "DL"
  c5               | "C5"
  c4               | "C4"
}

// Like the ranges in plan.stet, these are repeated only in their types' messages.
pub const capacity_range = (1, 99)
pub const price_range = (0, 100)

pub type Capacity = Int
  where capacity_range.0 <= it <= capacity_range.1, "Give a number of sheets from 1 to 99."

pub type Price = Money
  where Money(price_range.0) <= it <= Money(price_range.1), "Give a price from 0 to 100."

// C4 is the largest envelope, so it takes whatever the others can't.
pub data Rates {
  dl_sheets: Capacity = 1,
  c5_sheets: Capacity = 2,
  dl_postage: Price = 0.68,
  c5_postage: Price = 0.79,
  c4_postage: Price = 1.35,
  sheet_cost: Price = 0.04,
}

pub Rates is Json

pub fn Rates.envelope_for(self, sheets: Int) -> Envelope {
  // Nothing is put in an envelope that's too small, or in a larger one than it needs.
  claim @holds(result, sheets)
  claim every other: Envelope {
    if @holds(other, sheets) { Int(result) <= Int(other) }
  }

  if sheets <= @dl_sheets { :dl } else if sheets <= @c5_sheets { :c5 } else { :c4 }
}

pub spec fn Rates.holds(self, envelope: Envelope, sheets: Int) -> Bool {
  match envelope {
    :dl => sheets <= @dl_sheets
    :c5 => sheets <= @c5_sheets
    :c4 => true
  }
}

pub spec fn Rates.is_smallest(self, envelope: Envelope, sheets: Int) -> Bool {
  match envelope {
    :dl => @holds(:dl, sheets)
    :c5 => @holds(:c5, sheets) and not @holds(:dl, sheets)
    :c4 => not @holds(:c5, sheets) and not @holds(:dl, sheets)
  }
}

fn Rates.postage(self, envelope: Envelope) -> Money {
  match envelope {
    :dl => @dl_postage
    :c5 => @c5_postage
    :c4 => @c4_postage
  }
}

// Some statements that each take the same number of sheets.
pub data Batch { statements: Int, sheets_each: Int }

pub data Totals { statements: Int = 0, sheets: Int = 0, cost: Money = 0 }

pub spec fn Totals.is_priced_at(self, postage: Money, sheet_cost: Money) -> Bool {
  @cost == postage * @statements + sheet_cost * @sheets
}

pub data Tally { dl: Totals = Totals {}, c5: Totals = Totals {}, c4: Totals = Totals {} }

pub fn Tally.of(self, envelope: Envelope) -> edit Totals {
  match envelope {
    :dl => @dl
    :c5 => @c5
    :c4 => @c4
  }
}

pub fn Tally.overall(self) -> Totals {
  spec sizes = [@dl, @c5, @c4]
  claim result.statements == sizes.sum(size => size.statements)
  claim result.sheets == sizes.sum(size => size.sheets)
  claim result.cost == sizes.sum(size => size.cost)

  Totals {
    statements: @dl.statements + @c5.statements + @c4.statements,
    sheets: @dl.sheets + @c5.sheets + @c4.sheets,
    cost: @dl.cost + @c5.cost + @c4.cost,
  }
}

pub fn tally(batches: [Batch], rates: Rates) -> Tally {
  // Every statement and every sheet is counted under exactly one size of envelope.
  claim result.dl.statements + result.c5.statements + result.c4.statements
    == batches.sum(batch => batch.statements)
  claim result.dl.sheets + result.c5.sheets + result.c4.sheets
    == batches.sum(batch => batch.statements * batch.sheets_each)

  // Each is counted under the smallest envelope that holds it.
  claim every envelope: Envelope {
    inside = batches.filter(batch => rates.is_smallest(envelope, batch.sheets_each))
    result.of(envelope).statements == inside.sum(batch => batch.statements)
      and result.of(envelope).sheets == inside.sum(batch => batch.statements * batch.sheets_each)
  }

  // Each size costs its own postage for every statement, and the price of every sheet.
  claim result.dl.is_priced_at(rates.dl_postage, rates.sheet_cost)
  claim result.c5.is_priced_at(rates.c5_postage, rates.sheet_cost)
  claim result.c4.is_priced_at(rates.c4_postage, rates.sheet_cost)

  var counted = Tally {}
  for batch in batches {
    envelope = rates.envelope_for(batch.sheets_each)
    sheets = batch.statements * batch.sheets_each
    edit totals = counted.of(envelope)
    totals.statements += batch.statements
    totals.sheets += sheets
    totals.cost += rates.postage(envelope) * batch.statements + rates.sheet_cost * sheets
  }

  counted
}
