// A number that has just one value in a batch, such as a daily total.

import oddbatch { Profile, Schema }
import ./feeds { column, judged }

fn level(value: Int, rows: Int = 1) -> Profile {
  column(Schema { numbers: ["level"] }, "level", [("{value}", rows)])
}

fn tied() -> List<Profile> { [3, 3, 3, 3, 2, 4].map(value => level(value)) }

test "a value that an earlier batch had isn't a shift, but another still is" {
  expect judged(level(each(4, 2)), tied()).verdict == :normal
  report = judged(level(5), tied())
  expect report.verdict == :unusual and report.findings is [:shifted_values(_)]
}
