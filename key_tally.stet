// Counts the rows that have each key, to find those that recur.

import ./profile { RecurringKey, Repeats, RowKey, keys_shown }
import ./recount { count_key, distinct, ranks_before }

pub type KeyTally {
  counts: Map<RowKey, Size> = Map(),
  rows: Size = 0,
  pub readonly added: ProofOnly<List<RowKey>> = proof_only([]),
}
  claim @rows == @added.size and @counts.keys() == distinct(@added)
  claim every key, rows in @counts { rows == count_key(@added, key) }
  claim every key: RowKey { (@counts.get(key) else 0) == count_key(@added, key) }

pub fn KeyTally.new() -> KeyTally {
  claim result.added.is_empty()

  KeyTally {}
}

pub fn KeyTally.add(edit self, key: RowKey) {
  claim @added == old @added + [key]

  @counts.get_or_insert(key, 0) += 1
  @rows += 1
  @added = proof_only(@added + [key])
}

pub fn KeyTally.repeats(self) -> Repeats {
  claim recount.describes_repeats(result, @added)

  recurring = @counts.filter_map((key, rows) => {
    if rows > 1 { RecurringKey { key, rows } } else { none }
  })

  prove every each in recurring { each.rows > 1 and each.rows == count_key(@added, each.key) }
  prove every key: RowKey {
    count_key(@added, key) <= 1 or any each in recurring { each.key == key }
  }

  commonest = commonest_of(recurring)
  prove recount.are_commonest(commonest, @added)
  Repeats { count: @rows - @counts.size, recurring: recurring.size, commonest }
}

fn commonest_of(recurring: [RecurringKey]) -> List<RecurringKey> {
  proved require recurring.all_distinct(each => each.key)
  claim result.size == min(recurring.size, 3) and every each in result { recurring.has(each) }
  claim result.strictly_sorted((first, second) => ranks_before(first, second.key, second.rows))
  claim every other in recurring {
    result.has(other) or every each in result { ranks_before(each, other.key, other.rows) }
  }

  ranked = recurring.sorted_by(each => (-each.rows, each.key[..]))
  prove ranked.sorted((first, second) => ranks_before(first, second.key, second.rows))
  ranked.first_items(keys_shown)
}
