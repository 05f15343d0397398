// A feed that loses many of its regular categories at once, though each has only a few rows.

import oddbatch { Options, Profile, Schema, Verdict }
import random
import ./feeds { column, count_alarms, judged, sentences, vanished }

const by_store = Schema { groups: ["store"] }

fn stores(first: Int, last: Int) -> List<Text> {
  List.filled_by(last + 1 - first, at => "s{first + at}")
}

fn open_stores(open: [Text], rows_each: Int) -> Profile {
  column(by_store, "store", open.map(store => (store, rows_each)))
}

// Of the 50 stores, s8 to s50 are regular.
fn six_nights() -> List<Profile> {
  [
    open_stores(stores(1, 50), 4),
    open_stores(stores(1, 50), 3),
    open_stores(stores(2, 50), 5),
    open_stores(stores(1, 1) + stores(3, 50), 4),
    open_stores(stores(1, 2) + stores(5, 50), 3),
    open_stores(stores(1, 4) + stores(8, 50), 5),
  ]
}

test "half of the stores are missing, with their rows or without" {
  report = judged(open_stores(stores(1, 25), each(4, 8)), six_nights())
  expect report.verdict == :unusual
  expect sentences(report) == stores(26, 50).map(store => {
    "store \"{store}\" has vanished: it was in 6 of 6 earlier batches, typically in 4 of their rows"
  })
}

test "all but ten stores are missing" {
  report = judged(open_stores(stores(1, 10), 4), six_nights())
  expect report.verdict == :unusual and vanished(report) == stores(11, 50)
}

test "just over a quarter of the regular stores are missing" {
  report = judged(open_stores(stores(1, 39), 4), six_nights())
  expect report.verdict == :unusual and vanished(report) == stores(40, 50)
}

test "a smaller loss passes as chance" {
  open = each(stores(1, 7) + stores(10, 50), stores(1, 40))
  expect judged(open_stores(open, 4), six_nights()).verdict == :normal
}

test "a night with no stores at all names them, even where empty nights are usual" {
  empty = open_stores([], 0)
  report = judged(empty, List.filled(each(0, 1, 6), empty) + six_nights())
  expect report.verdict == :unusual and vanished(report) == stores(8, 50).sorted()
}

test "an empty night has no other findings about its stores" {
  (empty, few) = (open_stores([], 0), List.filled(6, open_stores(stores(1, 4), 39)))
  expect judged(empty, each(few, List.filled(6, open_stores(stores(1, 4), 100)))).findings
    is [:odd_volume(_)]
  expect judged(empty, few + List.filled(6, empty)).verdict == :normal

  // Five nights with rows are too little history for the field.
  expect vanished(judged(empty, [empty] + six_nights()[1..])).is_empty()
}

test "an empty night lacks the stores that always had 40 rows, even where empty nights are usual" {
  (empty, large) = (open_stores([], 0), open_stores(stores(1, 4), each(40, 100)))
  (others, options) = (List.filled(8, empty) + [each(empty, blank_night())], Options { window: 16 })
  expect vanished(judged(empty, others + List.filled(6, large), options)) == stores(1, 4)

  report = judged(empty, others + List.filled(5, large), options)
  expect report.verdict == :undecided and report.unjudged == ["store"]
}

test "an empty night isn't normal while the stores that it lacks have too little history" {
  (empty, with_rows) = (open_stores([], 0), each(1..=5))
  report =
    judged(empty, List.filled(7, empty) + List.filled(with_rows, open_stores(stores(1, 50), 4)))
  expect report.verdict == :undecided and report.unjudged == ["store"]

  // Four stores could never be many, however much history they had.
  few = List.filled(with_rows, open_stores(stores(1, 4), 4))
  expect judged(empty, List.filled(7, empty) + few).verdict == :normal
}

// The regular stores that are missing tonight, or none at all if that may be chance. A night is the
// list of its rows' stores.
fn must_be_named(tonight: [Text], history: [List<Text>]) -> List<Text> {
  nights = history.filter(then => not then.is_empty()).map(then => Set.of(then))
  known = Set.of(history.flat_map(then => then)).keys()
  regular = known.filter(store => nights.all(then => then.has(store)))
  lost = regular.filter(store => not tonight.has(store))
  for then in nights {
    lacked = known.count(
      store => not then.has(store) and nights.count(other => other.has(store)) == nights.size - 1
    )

    if lost.size <= 2 * lacked { return [] }
  }

  if lost.size >= 5 and F64(lost.size) >= F64(regular.size) / 4.0 { lost } else { [] }
}

table Closures | chance: F64 {
  rare         | 0.01
  common       | 0.05
  constant     | 0.2
}

// Each store that's open has from one row to `most_rows`.
data Feed { stores: Int, most_rows: Int, closures: Closures, nights: Int, empty_nights: Int }
  where 1 <= stores <= 80 and 1 <= most_rows <= 12 and 6 <= nights <= 10 and 0 <= empty_nights <= 2

fn Feed.draw(self, edit rng: random.Rng, closed: F64) -> List<Text> {
  var rows = List<Text>()
  for store in stores(1, @stores) {
    if not rng.chance(closed) { rows.grow_by(rng.between(1, @most_rows), store) }
  }

  rows
}

test "any feed that has lost many of its regular stores is unusual, and each is named" (
  feed: Feed,
  seed: Int,
) {
  var rng = random.new(seed)
  var history = List.filled_by(feed.nights, _ => feed.draw(edit rng, feed.closures.chance))
  for _ in 0..feed.empty_nights { history.insert(rng.below(history.size), []) }

  // With fewer than six nights to go by, a field isn't judged.
  if history.count(then => not then.is_empty()) < 6 { return }
  past = history.map(then => open_stores(then, 1))
  for closed in [0.15, 0.3, 0.5, 0.8, 1.0] {
    tonight = feed.draw(edit rng, closed)
    report = judged(open_stores(tonight, 1), past)
    for store in must_be_named(tonight, history) {
      expect report.verdict == :unusual and vanished(report).has(store)
    }
  }
}

// At most ten rows go missing, which is too few for any other rule to name a store.
test "a loss is reported from just where the rule says" {
  (regular, closed_once) = (each(10, 19, 20, 21, 36, 37, 41), each(0..=5))
  all = stores(1, regular + closed_once)
  history = [stores(1, regular), all, all, all, all, all + all]
  past = history.map(then => open_stores(then, 1))
  for lost in 0..=10 {
    tonight = all[lost..]
    expect vanished(judged(open_stores(tonight, 1), past))
      == must_be_named(tonight, history).sorted()
  }
}

// Each of the rows is from any of the stores.
fn scattered(edit rng: random.Rng, open: [Text], rows: Int) -> List<Text> {
  List.filled_by(rows, _ => open[rng.below(open.size)])
}

test "of 200 rows scattered over 50 stores, half of the stores are always missed" {
  var rng = random.new(1)
  rows = each(100, 200)
  for _ in 0..100 {
    history = List.filled_by(12, _ => scattered(edit rng, stores(1, 50), 200))
    tonight = scattered(edit rng, stores(1, 25), rows)
    report = judged(open_stores(tonight, 1), history.map(then => open_stores(then, 1)))
    regular = stores(26, 50).filter(store => history.all(then => then.has(store)))
    expect report.verdict == :unusual and regular.all(store => vanished(report).has(store))
  }
}

// These few are nights on which the absent stores had surprisingly many rows between them.
test "about one in a hundred of that feed's healthy nights raises an alarm" {
  set_time_limit(120s)
  var rng = random.new(1)
  nights = List.filled_by(1012, _ => open_stores(scattered(edit rng, stores(1, 50), 200), 1))
  (window, most_alarms) = each((6, 8), (12, 11))
  expect count_alarms(nights, window) <= most_alarms
}

fn blank_night() -> Profile { open_stores([""], 200) }

fn full_nights() -> List<Profile> {
  [4, 3, 5, 4, 3, 5].map(rows => open_stores(stores(1, 50), rows))
}

test "a night with the store blank doesn't hide the loss of half of the stores" {
  past = full_nights() + [blank_night()]
  report = judged(open_stores(stores(1, 25), 8), past)
  expect report.verdict == :unusual and report.unjudged.is_empty()
  expect sentences(report) == stores(26, 50).map(store => {
    "store \"{store}\" has vanished: it was in 6 of 7 earlier batches, typically in 4 of their rows"
  })

  expect judged(open_stores(stores(1, 50), 4), past).verdict == :normal
}

test "the field is unjudged if it has lost many, and too few nights had stores" {
  past = full_nights()[..5] + [blank_night()]
  report = judged(open_stores(stores(1, 25), 8), past)
  expect report.verdict == :undecided and report.unjudged == ["store"]
  expect judged(open_stores(stores(1, 50), 4), past).verdict == :normal
}

type BlankNights = Int where 1 <= it <= 6

// What has to be named is worked out from the history as it would be without its blank nights.
test "blank nights never hide the loss of many stores, while they're under half of the history" (
  feed: Feed,
  blank_nights: BlankNights,
  seed: Int,
) {
  var rng = random.new(seed)
  history = List
    .filled_by(feed.nights - 2, _ => feed.draw(edit rng, feed.closures.chance))
    .filter(then => not then.is_empty())
  if blank_nights >= history.size or history.size + blank_nights < 6 { return }
  var past = history.map(then => open_stores(then, 1))
  for _ in 0..blank_nights { past.insert(rng.below(past.size + 1), blank_night()) }
  past.grow_by(feed.empty_nights, open_stores([], 0))

  // Tonight's batch may be empty, or have rows with the store blank.
  for (closed, blanks) in [(0.15, 0), (0.3, 0), (0.5, 0), (0.8, 20), (1.0, 0), (1.0, 200)] {
    tonight = feed.draw(edit rng, closed)
    report = judged(open_stores(tonight + List.filled(blanks, ""), 1), past, Options { window: 16 })
    for store in must_be_named(tonight, history) {
      expect report.verdict != :normal
      expect if history.size >= 6 {
        vanished(report).has(store)
      } else {
        report.unjudged == ["store"]
      }
    }
  }
}

test "blank nights are only left out while they're under half of the field's history" {
  (blank_nights, verdict) = each((5, Verdict.unusual), (6, Verdict.normal))
  past = full_nights() + List.filled(blank_nights, blank_night())
  expect judged(open_stores(stores(1, 25), 8), past).verdict == verdict
}

test "a field that's unjudged for its losses keeps its other findings" {
  report = judged(
    open_stores(stores(1, 25) + List.filled(100, "new"), 1),
    full_nights()[..5] + [blank_night()],
  )
  expect report.unjudged == ["store"] and vanished(report).is_empty()
  expect report.findings.any(finding => finding is :odd_category(found) and found.category == "new")
}
