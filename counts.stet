// The checks that compare counts of rows.

import ./finding { Finding, OddVolume }
import ./usual { Options, usual_count }

pub fn check_volume(rows: Size, past_rows: [Size], options: Options) -> OddVolume? {
  claim if result is some(found) { found.rows == rows }

  var usual = usual_count(past_rows.map(count => F64(count)), options)

  // However small or erratic a feed is, its first empty batch is a surprise.
  if not past_rows.has(0) { usual.low = max(usual.low, 1.0) }
  if usual.excludes(F64(rows)) { OddVolume { rows, usual } } else { none }
}
