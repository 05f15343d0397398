// Helpers that make nights of many small stores, and a slow model of the loss of many.

import oddbatch { Profile, Schema }
import random
import ./feeds { column }

// Each store is given with its number of rows.
pub fn store_rows(counts: [(Text, Int)]) -> Profile {
  column(Schema { groups: ["store"] }, "store", counts)
}

pub fn stores(first: Int, last: Int) -> List<Text> {
  List.filled_by(last + 1 - first, at => "s{first + at}")
}

pub fn open_stores(open: [Text], rows_each: Int) -> Profile {
  store_rows(open.map(store => (store, rows_each)))
}

pub fn blank_night() -> Profile { open_stores([""], 200) }

// Each of 50 stores has this many rows, unless it's shut.
pub fn fifty_stores(rows: Int, shut: [Int] = []) -> List<(Text, Int)> {
  List.filled_by(50, at => ("s{at}", if shut.has(at) { 0 } else { rows }))
}

pub fn by_turns(day: Int) -> Int { 9 + 3 * (day % 3) }

// Store 1 is shut on night 1, store 2 on night 2, and so on up to `closures`.
pub fn with_closures(closures: Int, nights: Int = 12, scale: Int = 1) -> List<Profile> {
  List.filled_by(nights, day => {
    store_rows(fifty_stores(scale * by_turns(day), [day].filter(at => 1 <= at <= closures)))
  })
}

pub table Closures | chance: F64 {
  rare             | 0.01
  common           | 0.05
  constant         | 0.2
}

// Each store that's open has from one row to `most_rows`.
pub data Feed { stores: Int, most_rows: Int, closures: Closures, nights: Int, empty_nights: Int }
  where 1 <= stores <= 80 and 1 <= most_rows <= 12 and 6 <= nights <= 10 and 0 <= empty_nights <= 2

pub fn Feed.draw(self, edit rng: random.Rng, closed: F64) -> List<Text> {
  var rows = List<Text>()
  for store in stores(1, @stores) {
    if not rng.chance(closed) { rows.grow_by(rng.between(1, @most_rows), store) }
  }

  rows
}

// The regular stores that are missing tonight, or none at all if that may be chance. A night is the
// list of its rows' stores.
pub fn must_be_named(tonight: [Text], history: [List<Text>]) -> List<Text> {
  nights = history.filter(then => not then.is_empty()).map(then => Set.of(then))
  known = Set.of(history.flat_map(then => then)).keys()
  regular = known.filter(store => nights.all(then => then.has(store)))
  lost = regular.filter(store => not tonight.has(store))
  for then in nights {
    lacked = known.count(
      store => not then.has(store) and nights.count(other => other.has(store)) == nights.size - 1
    )

    if lost.size <= 2 * lacked { return [] }
  }

  if lost.size >= 5 and F64(lost.size) >= F64(regular.size) / 4.0 { lost } else { [] }
}
