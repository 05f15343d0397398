// Finds a batch in which too many rows have a key that another of its rows has.

import ./finding { RepeatedKeys }
import ./profile { Records }
import ./usual { Options, Share, Usual, usual_share }

// `past` has the repeats of each baseline batch that had rows and the same key.
pub fn check(records: Records, rows: Size, past: [Share], options: Options) -> RepeatedKeys? {
  claim if past.all(share => share.count == 0) { (result is none) == (records.repeats.count == 0) }

  repeats = records.repeats
  expected = if past.all(share => share.count == 0) {
    Usual { median: 0.0, low: 0.0, high: 0.0 }
  } else {
    usual_share(past, rows, options)
  }

  if F64(repeats.count) <= expected.high { return none }
  RepeatedKeys {
    columns: records.schema.key,
    repeats: repeats.count,
    rows,
    usual: expected,
    recurring: repeats.recurring,
    commonest: repeats.commonest,
  }
}
