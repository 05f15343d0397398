// A number can't be called normal if much of it is in groups that have too little history.

import oddbatch { Report }
import random
import ./channels { by_channel, sales, ungrouped }
import ./feeds { judged }

test "prices that are swapped on the night of a regrouping aren't normal" {
  past = List.filled(6, sales([("web", 100, 20), ("shop", 100, 60)], ungrouped))
  report = judged(sales([("web", 100, 60), ("shop", 100, 20)]), past)
  expect report.verdict == :undecided and report.unjudged == ["price"]
  expect report.findings.is_empty()
}

// Judges the sixth night of a kiosk that has this many of the 200 rows.
fn with_kiosk(rows: Int) -> Report {
  night = sales([("shop", 200 - rows, 60), ("kiosk", rows, 60)])
  judged(night, [sales([("shop", 200, 60)])] + List.filled(5, night))
}

test "a new kiosk only holds a feed back if it has more than a quarter of the values" {
  expect with_kiosk(52).verdict == :undecided and with_kiosk(52).unjudged == ["price"]
  expect with_kiosk(50).verdict == :normal
}

// The channels open on different nights, and some of the earliest nights aren't grouped.
test "a number is unjudged just when over a quarter of it is in groups of ten or more with short histories" (
  seed: Int,
) {
  var rng = random.new(seed)
  sizes = List.filled_by(rng.between(1, 6), _ => rng.between(1, 25))
  opened = List.filled_by(sizes.size, at => if at == 0 { 0 } else { rng.below(9) })
  regrouped = rng.below(4)
  nights = List.filled_by(9, day => {
    sales(
      List.filled_by(
        sizes.size,
        at => ("c{at}", if opened[at] <= day { sizes[at] } else { 0 }, 60),
      ),
      if day < regrouped { ungrouped } else { by_channel },
    )
  })

  var unchecked = 0
  for at, size in sizes {
    if size >= 10 and 8 - max(opened[at], regrouped) < 6 { unchecked += size }
  }

  report = judged(nights[8], nights[..8])
  expect report.unjudged.has("price") == (F64(unchecked) / F64(sizes.sum()) > 0.25)
}

test "an unjudged number's findings still stand" {
  past = List.filled(6, sales([("web", 100, 20), ("shop", 100, 60)], ungrouped))
  report = judged(sales([("web", 100, 50), ("shop", 100, 90)]), past)
  expect report.verdict == :unusual and report.unjudged == ["price"]
  expect report.findings is [:shifted_values(_)]
}

test "a number that's no longer grouped has no groups to wait for" {
  channels: List<(Text, Int, Int)> = [("web", 100, 20), ("shop", 100, 60)]
  expect judged(sales(channels, ungrouped), List.filled(6, sales(channels))).verdict == :normal
}
