// A number that has just one value in a batch, such as a daily total.

import oddbatch { Number, Options, Profile, Schema, profile_of }
import ./feeds { Rows, column, judged }

fn level(value: Int, rows: Int = 1) -> Profile {
  column(Schema { numbers: ["level"] }, "level", [("{value}", rows)])
}

fn tied() -> List<Profile> { [3, 3, 3, 3, 2, 4].map(value => level(value)) }

test "a value that an earlier batch had isn't a shift, but another still is" {
  expect judged(level(each(4, 2)), tied()).verdict == :normal
  report = judged(level(5), tied())
  expect report.verdict == :unusual and report.findings is [:shifted_values(_)]
}

// The value is in one of two regions, and another row has the number blank.
data Reading { value: Number, is_north: Bool }

fn Reading.profile(self) -> Profile {
  rows: Rows = [[if @is_north { "north" } else { "south" }, "{@value}"], ["west", ""]]
  profile_of(Schema { groups: ["region"], numbers: ["level"] }, ["region", "level"], rows)
}

test "no value that was accepted alone is an alarm when it comes alone again" (
  usual: Reading,
  others: [Reading; 5],
  options: Options,
) {
  readings = List.filled(each(1, 7), usual) + others
  past = readings.map(reading => reading.profile())
  for reading in readings {
    again = Reading { ..reading, is_north: usual.is_north }.profile()
    report = judged(again, past, Options { ..options, window: 12, min_history: 6 })
    expect not report.findings.any(finding => finding is :shifted_values(_) | :odd_range(_))
  }
}

test "a value is only excused if it's alone in both batches" {
  (rows_then, rows_now) = each((1, 2), (2, 1), (2, 2))
  past = tied()[..5] + [level(4, rows_then)]
  expect judged(level(4, rows_now), past).findings is [:shifted_values(_)]
}
