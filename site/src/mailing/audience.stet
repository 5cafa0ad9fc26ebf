// How many of a mailing's customers each sample stands for.
import ./samples { per_length, sample_count }

// Returns the number of customers for each sample, by its position.
pub fn customers_by_sample(customers: Size, commonest: Size) -> List<Int> {
  // Every customer is counted exactly once, and on a sample that there is.
  claim result.size == sample_count and result.sum() == customers
  claim every share in result { share >= 0 }

  customers_by_length(customers, commonest, samples.longest).flat_map(it => share_equally(it))
}

// Any who are left over go one each to the lowest numbers.
fn share_equally(customers: Int) -> List<Int> {
  require customers >= 0
  claim result.size == per_length and result.sum() == customers
  claim every later in 0..per_length {
    every earlier in 0..later { 0 <= result[earlier] - result[later] <= 1 }
  }

  (share, left_over) = (customers / per_length, customers % per_length)
  List.filled(left_over, share + 1) + List.filled(per_length - left_over, share)
}

// Returns the number of customers who have each number of rows, from 0 to `longest`. As with real
// accounts, most are near `commonest`, and a few are far longer.
pub fn customers_by_length(customers: Size, commonest: Size, longest: Size) -> List<Int> {
  claim result.size == longest + 1 and result.sum() == customers

  share_out(customers, List.filled_by(longest + 1, length => likelihood(length, commonest)))
}

type Weight = Int where 1 <= it <= 1_000_000

// A bell curve on a logarithmic scale.
fn likelihood(length: Int, commonest: Int) -> Weight {
  distance = (F64(length + 1) / F64(commonest + 1)).ln()
  (1_000_000.0 * (-distance * distance).exp()).to_int_clamped(1, 1_000_000)
}

// What's lost in rounding one share is passed on to the next, so nobody is dropped.
fn share_out(total: Size, weights: [Weight]) -> List<Int> {
  require weights.size > 0
  claim result.size == weights.size and result.sum() == total
  claim every share in result { share >= 0 }

  // Each running total is the nearest whole number to its exact share, so neither end is favored.
  claim every end in 0..=weights.size {
    is_nearest(result[..end].sum(), total * weight_of(weights[..end]), weight_of(weights))
  }

  whole: Int = weights.sum(weight => Int(weight))

  // Starting with half a customer in hand turns rounding down into rounding to the nearest.
  var shares = List<Int>(), remainder = whole / 2
  for at, weight in weights {
    invariant 0 <= remainder < whole
    invariant shares.sum() * whole + remainder == total * weight_of(weights[..at]) + whole / 2

    due = total * weight + remainder
    shares.push(due / whole)
    remainder = due % whole
  }

  shares
}

spec fn weight_of(weights: [Weight]) -> Int { weights.sum(weight => Int(weight)) }

// Whether `rounded` is the nearest whole number to the fraction, with halves going up.
spec fn is_nearest(rounded: Int, numerator: Int, denominator: Int) -> Bool {
  -denominator <= 2 * (numerator - rounded * denominator) < denominator
}

expect share_out(10, [1, 1, 1]) == [3, 4, 3]
expect share_out(100, [1, 3]) == [25, 75]

test "the commonest length has the most customers" {
  counts = customers_by_length(1_000_000, 20, 180)
  expect counts.max() == counts[20]
  expect counts[180] > 0
}
