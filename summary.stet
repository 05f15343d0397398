// Reduces a field's numbers to a few that describe them.

import math
import ./recount

// Larger numbers are refused, since their sums and differences could overflow.
pub const max_magnitude = 1e100

pub type Number = F64 where -max_magnitude <= it <= max_magnitude

pub data Summary {
  count: Size,
  low: Number,
  high: Number,
  mean: Number,
  // The standard deviation of the values.
  deviation: F64,
  // It's none if every value is 0, or an earlier release made this.
  magnitudes: Magnitudes? = none,
} where count > 0 and low <= mean <= high and 0.0 <= deviation <= high - low

// A typical size, which typical_size.stet judges. Of the `count` values that aren't 0, the middle
// half run from `low` to `high`, ignoring signs.
pub data Magnitudes { count: Size, low: F64, high: F64 }
  where count > 0 and 0.0 < low <= high <= max_magnitude

// Reads a decimal number such as 12, -0.5 or 1e6, which may have spaces around it.
pub fn read_number(cell: Str) -> Number? {
  claim if result is some(number) { not identical(F64(number), -0.0) }

  number = try cell.trim().to_float()

  // Zero has two spellings, and which came first in the batch mustn't show in its profile.
  Number.of(if number == 0.0 { 0.0 } else { number })
}

// Returns none if there are no values. The sums are exact, so the values' order makes no
// difference.
pub fn summarize(values: [Number]) -> Summary? {
  claim recount.spans(result, values)

  (low, high, count) = (try values.min(), try values.max(), values.size)
  magnitudes = magnitudes_of(values)
  if low == high {
    return Summary { count, low, high, mean: low, deviation: 0.0, magnitudes }
  }

  var above_low = math.ExactSum.new()
  for value in values { above_low.add(value - low) }
  mean = low + above_low.value() / F64(count)

  // Distances are taken as fractions of the range, so that tiny ones don't square to zero.
  var squares = math.ExactSum.new()
  for value in values { squares.add(((value - mean) / (high - low)).powi(2)) }
  Summary {
    count,
    low,
    high,
    mean,
    deviation: (high - low) * (squares.value() / F64(count)).sqrt(),
    magnitudes,
  }
}

fn magnitudes_of(values: [Number]) -> Magnitudes? {
  var ascending = values.filter_map(value => if value == 0.0 { none } else { value.abs() })
  if ascending.is_empty() { return none }
  ascending.sort()
  last = ascending.size - 1
  Magnitudes { count: ascending.size, low: ascending[last / 4], high: ascending[last - last / 4] }
}
