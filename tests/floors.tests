// However erratic a feed is, a count can't fall under a quarter of its least and be normal.

import oddbatch { Profile, Schema }
import ./feeds { column, judged, sentences }

// No note is repeated.
fn notes(filled: Int, rows: Int) -> Profile {
  values: List<(Text, Int)> = List.filled_by(filled, at => ("note {at}", 1))
  column(Schema { texts: ["note"] }, "note", values + [("", rows - filled)])
}

fn sized(rows: Int) -> Profile { notes(rows, rows) }

fn channels(web: Int, rows: Int) -> Profile {
  column(Schema { categories: ["channel"] }, "channel", [("web", web), ("shop", rows - web)])
}

const erratic_rows: List<Int> = [700, 800, 1000, 1000, 1200, 1400]
const erratic_part: List<Int> = [200, 300, 400, 400, 500, 600]

test "a batch with under a quarter of the least rows has an odd volume" {
  past = each(erratic_rows, erratic_rows + [0]).map(sized)
  rows = each(2, 174)
  report = judged(sized(rows), past)
  expect report.verdict == :unusual
  expect report.findings is [:odd_volume(found)] and found.rows == rows and found.usual.low == 175.0
  expect judged(sized(175), past).verdict == :normal
}

test "an empty batch has no floor" {
  expect judged(sized(0), (erratic_rows + [0]).map(sized)).verdict == :normal
}

test "there's only a floor if every batch had 40" {
  past = [40, 60, 100, 100, 150, 200].map(sized)
  expect judged(sized(9), past).verdict == :unusual
  expect judged(sized(10), past).verdict == :normal
  expect judged(sized(2), [sized(39)] + past[1..]).verdict == :normal
}

test "a category with under a quarter of its least rows is odd" {
  past = erratic_part.map(web => channels(web, 1000))
  web = each(2, 49)
  expect sentences(judged(channels(web, 1000), past))
    == ["channel is \"web\" in {web} of 1000 rows, where 50 to 1000 is usual"]
  expect judged(channels(50, 1000), past).verdict == :normal
}

test "a field with under a quarter of its least values has odd blanks" {
  past = erratic_part.map(filled => notes(filled, 1000))
  expect sentences(judged(notes(49, 1000), past))
    == ["note is blank in 951 of 1000 rows, where 0 to 950 is usual"]
  expect judged(notes(50, 1000), past).verdict == :normal
}

test "a short batch doesn't name everything in it" {
  expect judged(channels(20, 100), erratic_part.map(web => channels(web, 1000))).findings
    is [:odd_volume(_)]
  expect judged(notes(20, 100), erratic_part.map(filled => notes(filled, 1000))).findings
    is [:odd_volume(_)]
}
