// What's assumed about the mailing.
import json { Json }
import ./count { Count }
import ./envelopes { Batch, Rates }
import ./samples { longest }

// The lowest and the highest that Settings accepts. A type's message can't be built from these, so
// a test of the dialog checks that they agree.
pub const customers_range = (1, 10_000_000)
pub const length_range = (0, longest)

pub type Customers = Int
  where customers_range.0 <= it <= customers_range.1, "Give a number from 1 to 10,000,000."

pub type Length = Int
  where length_range.0 <= it <= length_range.1, "Give a number of rows from 0 to 180."

pub data Plan { customers: Customers = 250_000, commonest: Length = 30, rates: Rates = Rates {} }
pub Plan is Json

// Each sample stands for the number of customers that's at its position in `audience`.
pub fn batches_of(count: Count, audience: [Int]) -> List<Batch> {
  claim result.map(batch => batch.statements) == audience
  claim every at, batch in result {
    count.samples.get(at) is some(counted) and batch.sheets_each == counted.sheets
  }

  List.filled_by(audience.size, at => Batch {
    statements: audience[at],
    sheets_each: count.samples[at].sheets,
  })
}
