// Proves that only one profile describes a batch's rows, whatever order they're in.

import ../profile { Field, Group, Profile, Records, RecurringKey, Repeats, RowKey }
import ../recount {
  count_label, describes, describes_field, describes_labels, describes_numbers, is_highest_count,
  is_listed_before, number_at, numbers_in, position_in, rows_of, spans, summarizes,
}
import ../schema { Schema }
import ../summary { Number, Summary, summarize }

// However the profiler came by a column's values, once they're sorted they're the rows' own list.
pub proof fn sorting_summarizes(ascending: [Number], rows: [List<Text>], position: Int) {
  spec values = numbers_in(rows, position)

  require ascending.size <= Size.max_items()
  require is_permutation(ascending, values), ascending.is_sorted()

  claim if spans(summarize(ascending), ascending) { summarizes(summarize(ascending), values) }

  one_ascending_order(ascending, values)
  same_span(summarize(ascending), ascending, values)
}

proof fn same_span(summary: Summary?, values: [Number], reordered: [Number]) {
  require is_permutation(values, reordered)
  claim if spans(summary, values) { spans(summary, reordered) }
}

pub proof fn same_highest_count(values: [Number], reordered: [Number]) {
  require is_permutation(values, reordered)
  claim every count: Size {
    if is_highest_count(count, values) { is_highest_count(count, reordered) }
  }
}

// Zero and negative zero would tie, and could then be in either order.
proof fn one_ascending_order(ascending: [Number], values: [Number]) {
  require every value in values { not identical(F64(value), -0.0) }
  require is_permutation(ascending, values), ascending.is_sorted(), values.size <= Size.max_items()
  claim identical(ascending, values.sorted())

  permutation_sorted(values.sorted(), ascending, (first, second) => first < second)
}

// Each part of a profile is fixed by counts of rows or by sorted values, and each Map by its order.
pub proof fn one_profile(
  first: Profile,
  second: Profile,
  schema: Schema,
  header: [Text],
  rows: [List<Text>],
  reordered: [List<Text>],
) {
  require is_permutation(rows, reordered)
  require describes(first, schema, header, rows), describes(second, schema, header, reordered)
  claim identical(first, second)

  prove every name: Text {
    first.fields.keys().has(name) == second.fields.keys().has(name)
  }

  same_members_sorted(
    first.fields.keys(),
    second.fields.keys(),
    (one, other) => is_listed_before(schema, one, other),
  )
  prove every name, field in first.fields { identical(field, second.fields[name]) } by {
    position = position_in(header, name)
    if schema.numbers.has(name) {
      one_number_field(field, second.fields[name], schema, header, rows, reordered, position)
    } else {
      one_label_field(
        field,
        second.fields[name],
        not schema.texts.has(name),
        rows,
        reordered,
        position,
      )
    }
  }

  same_maps(first.fields, second.fields)
  if first.records is some(records) and second.records is some(others) {
    one_records(records, others, schema, header, rows, reordered)
  }
}

proof fn same_maps<K: Key + Copy, V: Any>(first: Map<K, V>, second: Map<K, V>) {
  require identical(first.keys(), second.keys())
  require every key, value in first { identical(second.get(key), some(value)) }
  claim identical(first, second)

  maps_go_by_entries()
}

proof fn one_label_field(
  first: Field,
  second: Field,
  is_category: Bool,
  rows: [List<Text>],
  reordered: [List<Text>],
  position: Int,
) {
  require is_permutation(rows, reordered)
  require describes_labels(first, is_category, rows, position),
    describes_labels(second, is_category, reordered, position)
  claim identical(first, second)

  prove every label: Text {
    count_label(rows, position, label) == count_label(reordered, position, label)
  }

  if first.values is :categories(counts) and second.values is :categories(others) {
    prove every label: Text { counts.get(label) == others.get(label) }
    same_members_sorted(counts.keys(), others.keys(), (one, other) => one < other)
    same_maps(counts, others)
  }
}

proof fn one_number_field(
  first: Field,
  second: Field,
  schema: Schema,
  header: [Text],
  rows: [List<Text>],
  reordered: [List<Text>],
  position: Int,
) {
  require is_permutation(rows, reordered)
  require describes_numbers(first, schema, header, rows, position),
    describes_numbers(second, schema, header, reordered, position)
  claim identical(first, second)

  if first.values is :numbers(numbers) and second.values is :numbers(others) {
    same_numbers(rows, reordered, position)
    same_highest_count(numbers_in(rows, position), numbers_in(reordered, position))
    prove is_highest_count(first.commonest, numbers_in(reordered, position))
    one_summary(numbers.all, others.all, rows, reordered, position)
    prove every group: Group {
      identical(numbers.groups.get(group), others.groups.get(group))
    } by {
      one_summary(
        numbers.groups.get(group),
        others.groups.get(group),
        rows_of(group, numbers.grouped_by, header, rows),
        rows_of(group, numbers.grouped_by, header, reordered),
        position,
      )
    }

    prove every group: Group {
      numbers.groups.keys().has(group) == others.groups.keys().has(group)
    }

    same_members_sorted(numbers.groups.keys(), others.groups.keys(), (one, other) => one < other)
    same_maps(numbers.groups, others.groups)
  }
}

proof fn same_numbers(rows: [List<Text>], reordered: [List<Text>], position: Int) {
  require is_permutation(rows, reordered)
  claim is_permutation(numbers_in(rows, position), numbers_in(reordered, position))

  prove every value: Number {
    numbers_in(rows, position).count_of(value) == numbers_in(reordered, position).count_of(value)
  } by {
    // Each side is a count of rows, which their order doesn't change.
    count_number(rows, position, value)
    count_number(reordered, position, value)
  }
}

proof fn count_number(rows: [List<Text>], position: Int, value: Number) {
  claim numbers_in(rows, position).count_of(value)
    == rows.count(row => identical(number_at(row, position), some(value)))
}

proof fn one_summary(
  first: Summary?,
  second: Summary?,
  rows: [List<Text>],
  reordered: [List<Text>],
  position: Int,
) {
  require is_permutation(rows, reordered)
  require summarizes(first, numbers_in(rows, position)),
    summarizes(second, numbers_in(reordered, position))
  claim identical(first, second)

  same_numbers(rows, reordered, position)
  one_ascending_order(numbers_in(rows, position).sorted(), numbers_in(reordered, position))
}

proof fn one_records(
  first: Records,
  second: Records,
  schema: Schema,
  header: [Text],
  rows: [List<Text>],
  reordered: [List<Text>],
) {
  require is_permutation(rows, reordered)
  require recount.describes_records(first, schema, header, rows),
    recount.describes_records(second, schema, header, reordered)
  claim identical(first, second)

  one_repeats(
    first.repeats,
    second.repeats,
    recount.keys_in(rows, first.schema.key, header),
    recount.keys_in(reordered, first.schema.key, header),
  )

  prove every group: Group { first.groups.get(group) == second.groups.get(group) } by {
    same_rows_of(group, first.schema.groups, header, rows, reordered)
  }

  prove every group: Group {
    first.groups.keys().has(group) == second.groups.keys().has(group)
  }

  same_members_sorted(first.groups.keys(), second.groups.keys(), (one, other) => one < other)
  same_maps(first.groups, second.groups)
}

proof fn same_rows_of(
  group: Group,
  grouped_by: [Text],
  header: [Text],
  rows: [List<Text>],
  reordered: [List<Text>],
) {
  require is_permutation(rows, reordered)
  claim is_permutation(
    rows_of(group, grouped_by, header, rows),
    rows_of(group, grouped_by, header, reordered),
  )
}

pub proof fn same_sum(records: [List<Text>], reordered: [List<Text>]) {
  claim if is_permutation(records, reordered) {
    records.size == reordered.size
      and recount.sum_of_hashes(records) == recount.sum_of_hashes(reordered)
  }
}

proof fn one_repeats(first: Repeats, second: Repeats, keys: [List<Text>], reordered: [List<Text>]) {
  require is_permutation(keys, reordered)
  require recount.describes_repeats(first, keys), recount.describes_repeats(second, reordered)
  claim identical(first, second)

  same_members(recount.distinct(keys), recount.distinct(reordered))
  prove every key in recount.distinct(keys) {
    recount.count_key(keys, key) == recount.count_key(reordered, key)
  }

  prove first.recurring == second.recurring

  one_commonest(first.commonest, second.commonest, keys, first.commonest.size)
}

proof fn same_members(first: [List<Text>], second: [List<Text>]) {
  require first.all_distinct(key => key), second.all_distinct(key => key)
  require every key in first { second.has(key) }, every key in second { first.has(key) }
  claim is_permutation(first, second)
}

// The first key at which two lists differed would be missing from one, yet come before its key.
proof fn one_commonest(
  first: [RecurringKey],
  second: [RecurringKey],
  keys: [List<Text>],
  count: Int,
) {
  require 0 <= count <= first.size, first.size == second.size
  require recount.are_commonest(first, keys), recount.are_commonest(second, keys)
  claim every at in 0..count { identical(first[at], second[at]) }

  if count > 0 { one_commonest(first, second, keys, count - 1) }
}
