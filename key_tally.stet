// Counts the rows that have each key, to find those that recur.

import ./profile { RowKey, RecurringKey, Repeats, keys_shown }

pub type KeyTally { counts: Map<RowKey, Size> = Map(), rows: Size = 0 }

pub fn KeyTally.new() -> KeyTally { KeyTally {} }

pub fn KeyTally.add(edit self, key: RowKey) {
  @counts.get_or_insert(key, 0) += 1
  @rows += 1
}

pub fn KeyTally.repeats(self) -> Repeats {
  var recurring = @counts.filter_map((key, rows) => {
    if rows > 1 { RecurringKey { key, rows } } else { none }
  })

  recurring.sort_by(each => (-each.rows, each.key[..]))
  Repeats {
    count: @rows - @counts.size,
    recurring: recurring.size,
    commonest: recurring.first_items(keys_shown),
  }
}
