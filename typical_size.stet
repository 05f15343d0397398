// Finds values that are all far larger or smaller than before, as after a change of unit. A mean
// can hide that if it's erratic or near 0, so this goes by their typical size, whatever the
// threshold is.
//
// The public types have two more names for it. A summary keeps a typical size as its `Magnitudes`,
// and a finding shows a change in one as its `Rescaling`.

import ./finding { Rescaling }
import ./profile { Numbers }
import ./summary { Magnitudes, Summary }
import ./usual { Options, telling_rows }

const least_factor = 10.0

// `past` has the same values, of a field or a group, from each baseline batch that had some.
pub fn check(values: Summary, past: [Summary], options: Options) -> Rescaling? {
  now = try values.magnitudes
  if F64(now.count) < telling_rows { return none }
  earlier = past.filter_map(then => then.magnitudes)
  if earlier.size < options.min_history { return none }
  if not earlier.all(then => dwarfs(now, then)) and not earlier.all(then => dwarfs(then, now)) {
    return none
  }

  Rescaling {
    low: now.low,
    high: now.high,
    usual_low: earlier.map(then => then.low).min() else panic("there's enough history"),
    usual_high: earlier.map(then => then.high).max() else panic("there's enough history"),
  }
}

// Where values come in tiers, a few rows can move an end of the middle half a long way. But it
// takes half of them to leave no overlap.
fn dwarfs(larger: Magnitudes, smaller: Magnitudes) -> Bool {
  larger.low > least_factor * smaller.low
    and larger.high > least_factor * smaller.high
    and larger.low > smaller.high
}

pub type Source = values | mix | unknown

// Says why a whole field's typical size has changed, by the groups that most of its values are in.
// Each is compared with its median night, since the extremes of a group with a value or two are too
// far apart.
pub fn source_of(numbers: Numbers, past: [Numbers], options: Options) -> Source {
  if numbers.grouped_by.is_empty() { return :unknown }
  var all = 0.0, steady = 0.0, rescaled = 0.0
  for group, values in numbers.groups {
    now = values.magnitudes else continue
    all += F64(now.count)
    earlier = past.filter_map(then => then.groups.get(group)?.magnitudes)
    if earlier.is_empty() { continue }
    typical = earlier.sorted_by(then => then.low.sqrt() * then.high.sqrt())[earlier.size / 2]
    if not dwarfs(now, typical) and not dwarfs(typical, now) {
      steady += F64(now.count)
    } else if earlier.size >= options.min_history {
      rescaled += F64(now.count)
    }
  }

  if 2.0 * steady >= all { :mix } else if 2.0 * rescaled > all { :values } else { :unknown }
}
