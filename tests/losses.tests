// A feed that loses many of its regular categories at once, though each has only a few rows.

import oddbatch { Profile, Report, Schema }
import ./feeds { column, judged, sentences }

const by_store = Schema { groups: ["store"] }

fn stores(first: Int, last: Int) -> List<Text> {
  List.filled_by(last + 1 - first, at => "s{first + at}")
}

fn night(open: [Text], rows_each: Int) -> Profile {
  column(by_store, "store", open.map(store => (store, rows_each)))
}

// Of the 50 stores, s8 to s50 are regular.
fn six_nights() -> List<Profile> {
  [
    night(stores(1, 50), 4),
    night(stores(1, 50), 3),
    night(stores(2, 50), 5),
    night(stores(1, 1) + stores(3, 50), 4),
    night(stores(1, 2) + stores(5, 50), 3),
    night(stores(1, 4) + stores(8, 50), 5),
  ]
}

fn vanished(report: Report) -> List<Text> {
  report.findings.filter_map(finding => if finding is :vanished_category(found) {
    found.category
  } else {
    none
  })
}

test "half of the stores are missing, with their rows or without" {
  report = judged(night(stores(1, 25), each(4, 8)), six_nights())
  expect report.verdict == :unusual
  expect sentences(report) == stores(26, 50).map(store => {
    "store \"{store}\" has vanished: it was in 6 of 6 earlier batches, typically in 4 of their rows"
  })
}

test "all but ten stores are missing" {
  report = judged(night(stores(1, 10), 4), six_nights())
  expect report.verdict == :unusual and vanished(report) == stores(11, 50)
}

test "just over a quarter of the regular stores are missing" {
  report = judged(night(stores(1, 39), 4), six_nights())
  expect report.verdict == :unusual and vanished(report) == stores(40, 50)
}

test "a smaller loss passes as chance" {
  open = each(stores(1, 7) + stores(10, 50), stores(1, 40))
  expect judged(night(open, 4), six_nights()).verdict == :normal
}
