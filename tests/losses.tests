// A feed that loses many of its regular categories at once, though each has only a few rows.

import oddbatch { Options, Profile, Schema }
import random
import ./feeds { column, count_alarms, judged, sentences, vanished }
import ./stores { Feed, blank_night, must_be_named, open_stores, stores }

// Of the 50 stores, s8 to s50 are regular.
fn six_nights() -> List<Profile> {
  [
    open_stores(stores(1, 50), 4),
    open_stores(stores(1, 50), 3),
    open_stores(stores(2, 50), 5),
    open_stores(stores(1, 1) + stores(3, 50), 4),
    open_stores(stores(1, 2) + stores(5, 50), 3),
    open_stores(stores(1, 4) + stores(8, 50), 5),
  ]
}

test "half of the stores are missing, with their rows or without" {
  report = judged(open_stores(stores(1, 25), each(4, 8)), six_nights())
  expect report.verdict == :unusual
  expect sentences(report) == stores(26, 50).map(store => {
    "store \"{store}\" has vanished: it was in 6 of 6 earlier batches, typically in 4 of their rows"
  })
}

test "all but ten stores are missing" {
  report = judged(open_stores(stores(1, 10), 4), six_nights())
  expect report.verdict == :unusual and vanished(report) == stores(11, 50)
}

test "just over a quarter of the regular stores are missing" {
  report = judged(open_stores(stores(1, 39), 4), six_nights())
  expect report.verdict == :unusual and vanished(report) == stores(40, 50)
}

test "a smaller loss passes as chance" {
  open = each(stores(1, 7) + stores(10, 50), stores(1, 40))
  expect judged(open_stores(open, 4), six_nights()).verdict == :normal
}

test "a night with no stores at all names them, even where empty nights are usual" {
  empty = open_stores([], 0)
  report = judged(empty, List.filled(each(0, 1, 6), empty) + six_nights())
  expect report.verdict == :unusual and vanished(report) == stores(8, 50).sorted()
}

test "an empty night has no other findings about its stores" {
  (empty, few) = (open_stores([], 0), List.filled(6, open_stores(stores(1, 4), 39)))
  expect judged(empty, each(few, List.filled(6, open_stores(stores(1, 4), 100)))).findings
    is [:odd_volume(_)]
  expect judged(empty, few + List.filled(6, empty)).verdict == :normal

  // Five nights with rows are too little history for the field.
  expect vanished(judged(empty, [empty] + six_nights()[1..])).is_empty()
}

test "an empty night lacks the stores that always had 40 rows, even where empty nights are usual" {
  (empty, large) = (open_stores([], 0), open_stores(stores(1, 4), each(40, 100)))
  (others, options) = (List.filled(8, empty) + [each(empty, blank_night())], Options { window: 16 })
  expect vanished(judged(empty, others + List.filled(6, large), options)) == stores(1, 4)

  report = judged(empty, others + List.filled(5, large), options)
  expect report.verdict == :undecided and report.unjudged == ["store"]
}

test "an empty night names a region of 40 rows and not one of 39, unless its volume is odd" {
  schema = Schema { groups: ["region"] }
  (empty, full) =
    (column(schema, "region", []), column(schema, "region", [("north", 40), ("south", 39)]))
  expect sentences(judged(empty, List.filled(6, full) + List.filled(6, empty))) == [
    `region "north" has vanished: it was in 6 of 6 earlier batches, typically in 40 of their rows`,
  ]

  report = judged(empty, List.filled(5, full) + List.filled(7, empty))
  expect report.verdict == :undecided and report.unjudged == ["region"]
  expect sentences(judged(empty, List.filled(6, full)))
    == ["the batch has 0 rows, where 72 to 86 is usual"]
}

test "an empty night isn't normal while the stores that it lacks have too little history" {
  (empty, with_rows) = (open_stores([], 0), each(1..=5))
  report =
    judged(empty, List.filled(7, empty) + List.filled(with_rows, open_stores(stores(1, 50), 4)))
  expect report.verdict == :undecided and report.unjudged == ["store"]

  // Four stores could never be many, however much history they had.
  few = List.filled(with_rows, open_stores(stores(1, 4), 4))
  expect judged(empty, List.filled(7, empty) + few).verdict == :normal
}

test "any feed that has lost many of its regular stores is unusual, and each is named" (
  feed: Feed,
  seed: Int,
) {
  var rng = random.new(seed)
  var history = List.filled_by(feed.nights, _ => feed.draw(edit rng, feed.closures.chance))
  for _ in 0..feed.empty_nights { history.insert(rng.below(history.size), []) }

  // With fewer than six nights to go by, a field isn't judged.
  if history.count(then => not then.is_empty()) < 6 { return }
  past = history.map(then => open_stores(then, 1))
  for closed in [0.15, 0.3, 0.5, 0.8, 1.0] {
    tonight = feed.draw(edit rng, closed)
    report = judged(open_stores(tonight, 1), past)
    for store in must_be_named(tonight, history) {
      expect report.verdict == :unusual and vanished(report).has(store)
    }
  }
}

// At most ten rows go missing, which is too few for any other rule to name a store.
test "a loss is reported from just where the rule says" {
  (regular, closed_once) = (each(10, 19, 20, 21, 36, 37, 41), each(0..=5))
  all = stores(1, regular + closed_once)
  history = [stores(1, regular), all, all, all, all, all + all]
  past = history.map(then => open_stores(then, 1))
  for lost in 0..=10 {
    tonight = all[lost..]
    expect vanished(judged(open_stores(tonight, 1), past))
      == must_be_named(tonight, history).sorted()
  }
}

// Each of the rows is from any of the stores.
fn scattered(edit rng: random.Rng, open: [Text], rows: Int) -> List<Text> {
  List.filled_by(rows, _ => open[rng.below(open.size)])
}

test "of 200 rows scattered over 50 stores, half of the stores are always missed" {
  var rng = random.new(1)
  rows = each(100, 200)
  for _ in 0..100 {
    history = List.filled_by(12, _ => scattered(edit rng, stores(1, 50), 200))
    tonight = scattered(edit rng, stores(1, 25), rows)
    report = judged(open_stores(tonight, 1), history.map(then => open_stores(then, 1)))
    regular = stores(26, 50).filter(store => history.all(then => then.has(store)))
    expect report.verdict == :unusual and regular.all(store => vanished(report).has(store))
  }
}

// These few are nights on which the absent stores had surprisingly many rows between them.
test "about one in a hundred of that feed's healthy nights raises an alarm" {
  set_time_limit(120s)
  var rng = random.new(1)
  nights = List.filled_by(1012, _ => open_stores(scattered(edit rng, stores(1, 50), 200), 1))
  (window, most_alarms) = each((6, 8), (12, 11))
  expect count_alarms(nights, window) <= most_alarms
}
