// Finds numbers that are far outside a field's range, even if they're too few to shift its mean.

import ./finding { OddRange }
import ./summary { Summary }
import ./usual { Options, level_of, median }

// Extremes are erratic, so a value may be this many times as far from the usual mean as any in the
// baseline was.
const stretch = 3.0

pub fn check(field: Str, now: Summary, past: [Summary], options: Options) -> OddRange? {
  claim if result is some(found) {
    found.field == field
      and identical(found.low, F64(now.low))
      and identical(found.high, F64(now.high))
  }

  center = median(past.map(then => F64(then.mean)))
  floor = -upper_limit(past.map(then => -then.low), -center, options)
  ceiling = upper_limit(past.map(then => F64(then.high)), center, options)
  if floor <= now.low and now.high <= ceiling { return none }
  OddRange { field, low: now.low, high: now.high, floor, ceiling }
}

fn upper_limit(highs: [F64], center: F64, options: Options) -> F64 {
  highest = highs.max() else panic("a baseline isn't empty")
  max(center + stretch * (highest - center), level_of(highs, 0.0, 0.0).usual(options).high)
}
