// A number can't be called normal if much of it is in groups that have too little history.

import oddbatch { Profile, Report, Schema, profile_of }
import ./feeds { Rows, judged }

const grouped = Schema { groups: ["channel"], numbers: ["price"] }
const ungrouped = Schema { categories: ["channel"], numbers: ["price"] }

// Each channel is given with its number of rows and its mean price. Half of its prices are 1 below
// that, and half are 1 above.
fn sales(channels: [(Text, Int, Int)], schema: Schema = grouped) -> Profile {
  var rows = Rows()
  for (channel, count, mean) in channels {
    for row in 0..count { rows.push([channel, "{mean - 1 + 2 * (row % 2)}"]) }
  }

  profile_of(schema, ["channel", "price"], rows)
}

test "prices that are swapped on the night of a regrouping aren't normal" {
  past = List.filled(6, sales([("web", 100, 20), ("shop", 100, 60)], ungrouped))
  report = judged(sales([("web", 100, 60), ("shop", 100, 20)]), past)
  expect report.verdict == :undecided and report.unjudged == ["price"]
  expect report.findings.is_empty()
}

// Judges the sixth night of a kiosk that has this many of the 200 rows.
fn with_kiosk(rows: Int) -> Report {
  night = sales([("shop", 200 - rows, 60), ("kiosk", rows, 60)])
  judged(night, [sales([("shop", 200, 60)])] + List.filled(5, night))
}

test "a new kiosk only holds a feed back if it has more than a quarter of the values" {
  expect with_kiosk(52).verdict == :undecided and with_kiosk(52).unjudged == ["price"]
  expect with_kiosk(50).verdict == :normal
}
