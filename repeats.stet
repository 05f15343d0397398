// Finds a batch in which too many rows have a key that another of its rows has.

import ./finding { RepeatedKeys }
import ./profile { Records }
import ./rules
import ./usual { Options, Share, Usual, usual_share }

// `past` has the repeats of each baseline batch that had rows and the same key.
pub fn check(records: Records, rows: Size, past: [Share], options: Options) -> RepeatedKeys? {
  claim if past.all(share => share.count == 0) { (result is none) == (records.repeats.count == 0) }
  claim if records.repeats.count > 10 and every share in past {
    rules.has_quadrupled(records.repeats.count, rows, share.count, share.rows)
  } {
    result is not none
  }

  repeats = records.repeats
  expected = if past.all(share => share.count == 0) {
    Usual { median: 0.0, low: 0.0, high: 0.0 }
  } else {
    usual_share(past, rows, options)
  }

  most = ceiling(past, rows)
  if F64(repeats.count) <= expected.high and repeats.count <= most { return none }
  RepeatedKeys {
    columns: records.schema.key,
    repeats: repeats.count,
    rows,
    usual: Usual { ..expected, high: min(expected.high, F64(most)) },
    recurring: repeats.recurring,
    commonest: repeats.commonest,
  }
}

// If only some batches had repeats, their typical deviations can reach up to a doubled file. So
// there's a ceiling whatever the options are, of four times their greatest share, or else a
// handful.
fn ceiling(past: [Share], rows: Size) -> i128 {
  var most: i128 = 10
  for share in past { most = max(most, 4 * i128(share.count) * rows / share.rows) }
  most
}
