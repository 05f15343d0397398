// Reduces a field's numbers to a few that describe them.

import math
import ./recount

// Larger numbers are refused, since their sums and differences could overflow.
pub const max_magnitude = 1e100

pub type Number = F64 where -max_magnitude <= it <= max_magnitude

// `deviation` is the standard deviation of the values.
pub data Summary { count: Size, low: Number, high: Number, mean: Number, deviation: F64 }
  where count > 0 and low <= mean <= high and 0.0 <= deviation <= high - low

// Reads a decimal number such as 12, -0.5 or 1e6, which may have spaces around it.
pub fn read_number(cell: Str) -> Number? {
  claim if result is some(number) { not identical(F64(number), -0.0) }

  number = try cell.trim().to_float()

  // Zero has two spellings, and which came first in the batch mustn't show in its profile.
  Number.of(if number == 0.0 { 0.0 } else { number })
}

// Returns none if there are no values. The sums are exact, so the values' order makes no
// difference.
pub fn summarize(values: [Number]) -> Summary? {
  claim recount.spans(result, values)

  (low, high, count) = (try values.min(), try values.max(), values.size)
  if low == high {
    return Summary { count, low, high, mean: low, deviation: 0.0 }
  }

  var above_low = math.ExactSum.new()
  for value in values { above_low.add(value - low) }
  mean = low + above_low.value() / F64(count)

  // Distances are taken as fractions of the range, so that tiny ones don't square to zero.
  var squares = math.ExactSum.new()
  for value in values { squares.add(((value - mean) / (high - low)).powi(2)) }
  Summary {
    count,
    low,
    high,
    mean,
    deviation: (high - low) * (squares.value() / F64(count)).sqrt(),
  }
}
