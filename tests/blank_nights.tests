// A night on which a field was wholly blank doesn't hide the loss of a category.

import oddbatch { Options, Profile, Report, Schema, Verdict, profile_of }
import random
import ./feeds { Rows, column, judged, sentences, vanished }
import ./stores {
  Feed, blank_night, fifty_stores, must_be_named, open_stores, store_rows, stores, with_closures,
}

fn regions(counts: [(Text, Int)]) -> Profile {
  column(Schema { groups: ["region"] }, "region", counts)
}

fn compass(east: Int, west: Int) -> Profile {
  regions([("north", 500), ("south", 500), ("east", east), ("west", west)])
}

// East and west are erratic, and the fifth night is blank.
fn twelve_nights() -> List<Profile> {
  List.filled_by(12, day => {
    rows = [200, 500, 900][day % 3]
    if day == 4 { regions([("", 2000)]) } else { compass(rows, rows) }
  })
}

test "half of the regions have vanished, though one night was blank" {
  report = judged(compass(0, 0), twelve_nights())
  expect report.unjudged.is_empty()
  expect sentences(report) == [
    `region "east" has vanished: it was in 11 of 12 earlier batches, typically in 500 of their rows`,
    `region "west" has vanished: it was in 11 of 12 earlier batches, typically in 500 of their rows`,
  ]
}

test "a blank night leaves a category its floor" {
  expect judged(compass(49, 500), twelve_nights()).findings is [:odd_category(found)]
    and (found.category, found.count, found.usual.low) == ("east", 49, 50.0)
  expect judged(compass(50, 500), twelve_nights()).verdict == :normal
}

test "a loss that only five nights with values show leaves the field unjudged" {
  past = twelve_nights()[..6]
  report = judged(each(compass(0, 0), compass(49, 500)), past)
  expect report.verdict == :undecided and report.unjudged == ["region"]
  expect judged(compass(500, 500), past).verdict == :normal
}

// The regions that have vanished, or have under a quarter of the fewest rows that they ever had.
fn lost_in(report: Report, nights: [List<Int>]) -> List<Text> {
  report.findings.filter_map(finding => match finding {
    :vanished_category(found) => found.category
    :odd_category(found) if is_under_floor(found.category, found.count, found.rows, nights) =>
      found.category
    else => none
  })
}

fn is_under_floor(region: Str, count: Int, rows: Int, nights: [List<Int>]) -> Bool {
  at = region.to_int() else panic("regions are numbered")
  nights.all(
    then => then[at] >= 40 and 4 * count < then[at] and 4 * count * then.sum() < then[at] * rows
  )
}

fn numbered(counts: [Int]) -> Profile {
  regions(List.filled_by(counts.size, at => ("{at}", counts[at])))
}

test "any loss that's found without the blank nights is found with them, or leaves the field unjudged" (
  seed: Int,
) {
  var rng = random.new(seed)
  sizes = List.filled_by(rng.between(2, 8), _ => [1, 4, 12, 60][rng.below(4)])
  swing = rng.between(1, 5)
  nights = List.filled_by(rng.between(4, 9), _ => {
    [30] + sizes.map(size => if rng.chance(0.03) { 0 } else { size * rng.between(1, swing) })
  })

  clean = nights.map(counts => numbered(counts))
  var past = copy clean
  for _ in 0..rng.between(2, nights.size - 1) {
    past.insert(rng.below(past.size + 1), regions([("", 200)]))
  }

  for _ in 0..5 {
    tonight = numbered([30] + sizes.map(size => [0, size / 5, size, size][rng.below(4)]))
    lost = lost_in(judged(tonight, clean, Options { min_history: 3 }), nights)
    report = judged(tonight, past, Options { window: 20 })
    if nights.size >= 6 {
      expect report.unjudged.is_empty() and Set.of(lost_in(report, nights)).has_all(Set.of(lost))
    } else if lost.is_empty() {
      // With so few nights, a field that's left with one region may be frozen.
      expect report.unjudged.is_empty() == (tonight.fields["region"].sole_value is none)
    } else if not Set.of(lost_in(report, nights)).has_all(Set.of(lost)) {
      expect report.unjudged == ["region"]
    }
  }
}

test "two nights with values are enough to leave a field unjudged" {
  (past, options) = (twelve_nights()[2..5], Options { min_history: 3 })
  expect judged(each(compass(0, 0), compass(9, 500)), past, options).unjudged == ["region"]
  expect judged(compass(500, 500), past, options).verdict == :normal
}

test "a loss that shows even with the blank night is reported, however few the others are" {
  report = judged(compass(0, 500), List.filled(5, compass(100, 500)) + [regions([("", 1600)])])
  expect report.findings is [:vanished_category(_)] and report.unjudged.is_empty()
}

fn full_nights() -> List<Profile> {
  [4, 3, 5, 4, 3, 5].map(rows => open_stores(stores(1, 50), rows))
}

test "a night with the store blank doesn't hide the loss of half of the stores" {
  past = full_nights() + [blank_night()]
  report = judged(open_stores(stores(1, 25), 8), past)
  expect report.verdict == :unusual and report.unjudged.is_empty()
  expect sentences(report) == stores(26, 50).map(store => {
    "store \"{store}\" has vanished: it was in 6 of 7 earlier batches, typically in 4 of their rows"
  })

  expect judged(open_stores(stores(1, 50), 4), past).verdict == :normal
}

test "the field is unjudged if it has lost many, and too few nights had stores" {
  past = full_nights()[..5] + [blank_night()]
  report = judged(open_stores(stores(1, 25), 8), past)
  expect report.verdict == :undecided and report.unjudged == ["store"]
  expect judged(open_stores(stores(1, 50), 4), past).verdict == :normal
}

type BlankNights = Int where 1 <= it <= 6

// What has to be named is worked out from the history as it would be without its blank nights.
test "blank nights never hide the loss of many stores, while they're under half of the history" (
  feed: Feed,
  blank_nights: BlankNights,
  seed: Int,
) {
  var rng = random.new(seed)
  history = List
    .filled_by(feed.nights - 2, _ => feed.draw(edit rng, feed.closures.chance))
    .filter(then => not then.is_empty())
  if blank_nights >= history.size or history.size + blank_nights < 6 { return }
  var past = history.map(then => open_stores(then, 1))
  for _ in 0..blank_nights { past.insert(rng.below(past.size + 1), blank_night()) }
  past.grow_by(feed.empty_nights, open_stores([], 0))

  // Tonight's batch may be empty, or have rows with the store blank.
  for (closed, blanks) in [(0.15, 0), (0.3, 0), (0.5, 0), (0.8, 20), (1.0, 0), (1.0, 200)] {
    tonight = feed.draw(edit rng, closed)
    report = judged(open_stores(tonight + List.filled(blanks, ""), 1), past, Options { window: 16 })
    for store in must_be_named(tonight, history) {
      expect report.verdict != :normal
      expect if history.size >= 6 {
        vanished(report).has(store)
      } else {
        report.unjudged == ["store"]
      }
    }
  }
}

test "blank nights are only left out while they're under half of the field's history" {
  (blank_nights, verdict) = each((5, Verdict.unusual), (6, Verdict.normal))
  past = full_nights() + List.filled(blank_nights, blank_night())
  expect judged(open_stores(stores(1, 25), 8), past).verdict == verdict
}

test "a field that's unjudged for its losses keeps its other findings" {
  report = judged(
    open_stores(stores(1, 25) + List.filled(100, "new"), 1),
    full_nights()[..5] + [blank_night()],
  )
  expect report.unjudged == ["store"] and vanished(report).is_empty()
  expect report.findings.any(finding => finding is :odd_category(found) and found.category == "new")
}

test "a blank night neither excuses an absence nor ends its excuse" {
  (closures, is_chance) = each((0, false), (3, true))
  var past = with_closures(closures, nights: 6)
  past.insert(each(0..=6), store_rows([("", 600)]))
  expect (judged(store_rows(fifty_stores(12, shut: [20])), past).verdict == :normal) == is_chance
}

// No note is blank, and either all are alike or none is repeated.
fn noted_regions(counts: [(Text, Int)], is_frozen: Bool = false) -> Profile {
  var rows = Rows()
  for (region, count) in counts {
    for _ in 0..count {
      rows.push([region, if is_frozen { "x" } else { "n{rows.size}" }])
    }
  }

  profile_of(Schema { groups: ["region"], texts: ["note"] }, ["region", "note"], rows)
}

test "a field that's unjudged for its losses doesn't hold back another field's finding" {
  steady: List<(Text, Int)> = [("north", 500), ("south", 500)]
  past = List.filled_by(6, day => {
    rows = [200, 500, 900][day % 3]
    noted_regions(if day == 4 { [("", 2000)] } else { steady + [("east", rows), ("west", rows)] })
  })

  report = judged(noted_regions(steady, is_frozen: true), past)
  expect report.verdict == :unusual and report.unjudged == ["region"]
  expect sentences(report) == [`note is frozen at "x", in all 1000 rows that have a value`]
}
