// However erratic a feed is, a count can't fall under a quarter of its least and be normal.

import oddbatch { Options, Profile, Report, Schema, Usual }
import random
import ./feeds { column, judged, sentences }

// No note is repeated.
fn notes(filled: Int, rows: Int) -> Profile {
  values: List<(Text, Int)> = List.filled_by(filled, at => ("note {at}", 1))
  column(Schema { texts: ["note"] }, "note", values + [("", rows - filled)])
}

fn sized(rows: Int) -> Profile { notes(rows, rows) }

fn channels(web: Int, rows: Int) -> Profile {
  column(Schema { categories: ["channel"] }, "channel", [("web", web), ("shop", rows - web)])
}

const erratic_rows: List<Int> = [700, 800, 1000, 1000, 1200, 1400]
const erratic_part: List<Int> = [200, 300, 400, 400, 500, 600]

test "a batch with under a quarter of the least rows has an odd volume" {
  past = each(erratic_rows, erratic_rows + [0]).map(sized)
  rows = each(2, 174)
  report = judged(sized(rows), past)
  expect report.verdict == :unusual
  expect report.findings is [:odd_volume(found)] and found.rows == rows and found.usual.low == 175.0
  expect judged(sized(175), past).verdict == :normal
}

test "an empty batch has no floor" {
  expect judged(sized(0), (erratic_rows + [0]).map(sized)).verdict == :normal
}

test "there's only a floor if every batch had 40" {
  past = [40, 60, 100, 100, 150, 200].map(sized)
  expect judged(sized(9), past).verdict == :unusual
  expect judged(sized(10), past).verdict == :normal
  expect judged(sized(2), [sized(39)] + past[1..]).verdict == :normal
}

test "a category with under a quarter of its least rows is odd" {
  past = erratic_part.map(web => channels(web, 1000))
  web = each(2, 49)
  expect sentences(judged(channels(web, 1000), past))
    == ["channel is \"web\" in {web} of 1000 rows, where 50 to 1000 is usual"]
  expect judged(channels(50, 1000), past).verdict == :normal
}

test "a field with under a quarter of its least values has odd blanks" {
  past = erratic_part.map(filled => notes(filled, 1000))
  expect sentences(judged(notes(49, 1000), past))
    == ["note is blank in 951 of 1000 rows, where 0 to 950 is usual"]
  expect judged(notes(50, 1000), past).verdict == :normal
}

test "a short batch doesn't name everything in it" {
  expect judged(channels(20, 100), erratic_part.map(web => channels(web, 1000))).findings
    is [:odd_volume(_)]
  expect judged(notes(20, 100), erratic_part.map(filled => notes(filled, 1000))).findings
    is [:odd_volume(_)]
}

// The usual range of the finding that has this count of rows, or of blanks, if there is one.
fn range_for(report: Report, kind: Str, count: Int) -> Usual? {
  report.findings
    .filter_map(finding => match finding {
      :odd_volume(found) if kind == "volume" and found.rows == count => found.usual
      :odd_blanks(found) if kind == "blanks" and found.blanks == count => found.usual
      :odd_category(found) if kind == found.category and found.count == count => found.usual
      else => none
    })
    .first()
}

// A range has to hold its median and a whole number, and leave out the count that's reported.
fn reports(report: Report, kind: Str, count: Int) -> Bool {
  usual = range_for(report, kind, count) else return false
  usual.excludes(F64(count))
    and not usual.excludes(usual.median)
    and usual.low.ceil() <= usual.high.floor()
}

// Typical deviations alone find nothing with the second, so only a floor can.
const strictness: List<Options> = [
  Options {},
  Options { threshold: 1000.0, min_change: 0.99 },
  Options { threshold: 0.5, min_change: 0.0 },
]

fn bare(rows: Size) -> Profile { Profile { rows, fields: Map() } }

type Volume = Int where 40 <= it <= 100_000

test "any batch under its floor has an odd volume, however many nights were empty" (
  volumes: [Volume; 6],
) {
  with_rows = volumes[..each(1..=6)]
  past = with_rows.map(rows => bare(rows)) + List.filled(each(0, 3, 6), bare(0))
  if past.size < 6 { return }
  least = with_rows.min() else panic("a night had rows")
  for options in strictness {
    for rows in [1, 2, (least - 1) / 4] {
      expect reports(judged(bare(rows), past, options), "volume", rows)
    }
  }
}

// `part` of the rows have the channel "web", and the others have the channel `rest`.
fn with_part(part: Int, rows: Int, rest: Text) -> Profile {
  column(Schema { categories: ["channel"] }, "channel", [("web", part), (rest, rows - part)])
}

test "a category, or a field's values, is named just when its count and its share are under" {
  set_time_limit(120s)
  var rng = random.new(each(0..20))
  nights = List.filled_by(6, _ => {
    part = rng.between(30, 300)
    (part, part + rng.between(1, 600))
  })

  (shop, blank) = (
    nights.map(((part, rows)) => with_part(part, rows, "shop")),
    nights.map(((part, rows)) => with_part(part, rows, "")),
  )

  for rows in [1, 7, 60, 250, 2000] {
    for part in 0..min(rows, 50) {
      is_under = nights.all(((then, all)) => {
        then >= 40 and 4 * part < then and F64(part) / F64(rows) < F64(then) / F64(all) / 4.0
      })

      for options in strictness {
        by_category = judged(with_part(part, rows, "shop"), shop, options)
        by_blanks = judged(with_part(part, rows, ""), blank, options)
        if is_under {
          expect reports(by_blanks, "blanks", rows - part)
          expect reports(by_category, "web", part)
            or (part == 0 and by_category.findings.any(found => found is :vanished_category(_)))
        } else if options.threshold == 1000.0 and part > 0 {
          expect range_for(by_blanks, "blanks", rows - part) is none
          expect range_for(by_category, "web", part) is none
        }
      }
    }
  }
}
