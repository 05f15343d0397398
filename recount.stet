// What a profile has to say, in terms of the rows themselves. The claims on the profiler are
// written in these terms.

import ./fingerprint { Fingerprint, short_hash }
import ./profile { Field, Group, Profile, Records, RecurringKey, Repeats, RowKey }
import ./schema { Schema }
import ./summary { Number, Summary, read_number, summarize }

pub spec fn watches(schema: Schema, name: Str) -> Bool {
  schema.groups.has(name)
    or schema.categories.has(name)
    or schema.numbers.has(name)
    or schema.texts.has(name)
}

pub spec fn names_in(schema: Schema) -> [Text] {
  schema.groups + schema.categories + schema.numbers + schema.texts
}

pub spec fn is_good_header(schema: Schema, header: [Text]) -> Bool {
  are_each_once(names_in(schema), header) and are_each_once(schema.key, header)
}

// No name is listed twice, and the header has each one once.
pub spec fn are_each_once(names: [Text], header: [Text]) -> Bool {
  names.all_distinct(name => name)
    and every name in names { header.count(column => column == name) == 1 }
}

// The row has a cell for each column, and each of its numbers is blank or can be read.
pub spec fn is_good_row(schema: Schema, header: [Text], row: [Text]) -> Bool {
  row.size == header.size and every name in schema.numbers {
    is_blank_at(row, position_in(header, name))
      or number_at(row, position_in(header, name)) is not none
  }
}

pub spec fn position_in(header: [Text], name: Str) -> Int {
  header.find_where(column => column == name) else header.size
}

spec fn is_blank(cell: Str) -> Bool {
  every char in utf8_chars(cell) { is_blank_char(char) }
}

pub spec fn is_blank_at(row: [Text], position: Int) -> Bool {
  row.get(position) is some(cell) and is_blank(cell)
}

pub spec fn has_label_at(row: [Text], position: Int, label: Str) -> Bool {
  row.get(position) is some(cell) and cell == label and not is_blank(cell)
}

pub spec fn number_at(row: [Text], position: Int) -> Number? {
  if row.get(position) is some(cell) and not is_blank(cell) and cell.size <= Size.max_items() {
    read_number(cell)
  } else {
    none
  }
}

// A profile lists its fields by name, with the numbers last.
pub spec fn is_listed_before(schema: Schema, first: Str, second: Str) -> Bool {
  if schema.numbers.has(first) == schema.numbers.has(second) {
    first < second
  } else {
    schema.numbers.has(second)
  }
}

// The profile has just the schema's fields, and each is what counting its column gives.
pub spec fn describes(
  profile: Profile,
  schema: Schema,
  header: [Text],
  rows: [List<Text>],
) -> Bool {
  profile.rows == rows.size
    and (if profile.records is some(records) {
      not schema.key.is_empty() and describes_records(records, schema, header, rows)
    } else {
      schema.key.is_empty()
    })
    and (every name: Text { profile.fields.has(name) == watches(schema, name) })
    and profile.fields.keys()
      .strictly_sorted((first, second) => is_listed_before(schema, first, second))
    and every name, field in profile.fields { describes_field(field, name, schema, header, rows) }
}

pub spec fn describes_field(
  field: Field,
  name: Str,
  schema: Schema,
  header: [Text],
  rows: [List<Text>],
) -> Bool {
  position = position_in(header, name)
  if schema.numbers.has(name) {
    describes_numbers(field, schema, header, rows, position)
  } else {
    describes_labels(field, not schema.texts.has(name), rows, position)
  }
}

pub spec fn count_label(rows: [List<Text>], position: Int, label: Str) -> Int {
  rows.count(row => has_label_at(row, position, label))
}

// Some row has this label, and every row that isn't blank does.
pub spec fn is_sole_label(rows: [List<Text>], position: Int, label: Str) -> Bool {
  count_label(rows, position, label) > 0
    and every other: Text { other == label or count_label(rows, position, other) == 0 }
}

pub spec fn describes_labels(
  field: Field,
  is_category: Bool,
  rows: [List<Text>],
  position: Int,
) -> Bool {
  opaque

  field.blanks == rows.count(row => is_blank_at(row, position))
    and (every label: Text { count_label(rows, position, label) <= field.commonest })
    and (field.commonest == 0
      or any label: Text { count_label(rows, position, label) == field.commonest })
    and (if field.sole_value is some(label) {
      is_sole_label(rows, position, label)
    } else {
      every label: Text { not is_sole_label(rows, position, label) }
    })
    and match field.values {
      :categories(counts) => is_category
        and counts.keys().strictly_sorted((first, second) => first < second)
        and (every _, count in counts { count > 0 })
        and every label: Text {
          (counts.get(label) else 0) == count_label(rows, position, label)
        }
      :texts => not is_category
      :numbers(_) => false
    }
}

pub spec fn describes_numbers(
  field: Field,
  schema: Schema,
  header: [Text],
  rows: [List<Text>],
  position: Int,
) -> Bool {
  opaque

  field.blanks == rows.count(row => is_blank_at(row, position))
    and field.values is :numbers(numbers)
    and numbers.grouped_by == schema.groups.sorted()
    and is_highest_count(field.commonest, numbers_in(rows, position))
    and numbers.groups.keys().strictly_sorted((first, second) => first < second)
    and summarizes(numbers.all, numbers_in(rows, position))
    and field.sole_value
      == (if numbers.all is some(all) and all.low == all.high { some("{all.low}") } else { none })
    and every group: Group {
      summarizes(
        numbers.groups.get(group),
        numbers_in(rows_of(group, numbers.grouped_by, header, rows), position),
      )
    }
}

pub spec fn numbers_in(rows: [List<Text>], position: Int) -> [Number] {
  rows.filter_map(row => number_at(row, position))
}

pub spec fn group_of(row: [Text], grouped_by: [Text], header: [Text]) -> [Text] {
  grouped_by.map(name => label_at(row, position_in(header, name)))
}

pub spec fn label_at(row: [Text], position: Int) -> Text {
  if row.get(position) is some(cell) and not is_blank(cell) { cell } else { "" }
}

pub spec fn rows_of(
  group: Group,
  grouped_by: [Text],
  header: [Text],
  rows: [List<Text>],
) -> [List<Text>] {
  rows.filter(row => group_of(row, grouped_by, header) == group)
}

pub spec fn is_highest_count(count: Int, values: [Number]) -> Bool {
  opaque

  (every value in values { values.count(other => other == value) <= count })
    and if values.is_empty() {
      count == 0
    } else {
      any value in values { values.count(other => other == value) == count }
    }
}

// There's a summary if there are any values, and it has their count, their least and their
// greatest.
pub spec fn spans(summary: Summary?, values: [Number]) -> Bool {
  opaque

  found = summary else return values.is_empty()
  found.count == values.size
    and values.has(found.low)
    and values.has(found.high)
    and every value in values { found.low <= value <= found.high }
}

// Its mean and deviation are whatever `summarize` makes of the values in ascending order.
pub spec fn summarizes(summary: Summary?, values: [Number]) -> Bool {
  opaque

  spans(summary, values)
    and values.size <= Size.max_items()
    and identical(summary, summarize(values.sorted()))
}

pub spec fn describes_records(
  records: Records,
  schema: Schema,
  header: [Text],
  rows: [List<Text>],
) -> Bool {
  opaque

  is_sorted_form(records.schema, schema)
    and describes_repeats(records.repeats, keys_in(rows, records.schema.key, header))
    and is_fingerprint(records.whole, records_in(rows, records.schema, header), records.schema)
    and records.groups.keys().strictly_sorted((first, second) => first < second)
    and every group: Group {
      group_rows = rows_of(group, records.schema.groups, header, rows)
      if records.groups.get(group) is some(fingerprint) {
        group_rows.size >= 10
          and is_fingerprint(
            fingerprint,
            records_in(group_rows, records.schema, header),
            records.schema,
          )
      } else {
        group_rows.size < 10
      }
    }
}

pub spec fn is_sorted_form(sorted: Schema, schema: Schema) -> Bool {
  sorted.groups == schema.groups.sorted()
    and sorted.categories == schema.categories.sorted()
    and sorted.numbers == schema.numbers.sorted()
    and sorted.texts == schema.texts.sorted()
    and sorted.key == schema.key.sorted()
}

// The key of each row that has one.
pub spec fn keys_in(rows: [List<Text>], key: [Text], header: [Text]) -> [List<Text>] {
  rows.map(row => group_of(row, key, header)).filter(cells => is_key(cells))
}

pub spec fn is_key(cells: [Text]) -> Bool {
  any cell in cells { cell != "" }
}

// Each key once, where it first appears.
pub spec fn distinct(keys: [List<Text>]) -> [List<Text>] {
  claim every key in keys { result.has(key) }
  claim every key in result { keys.has(key) }
  claim result.all_distinct(key => key)

  last = keys.last() else return []
  before = distinct(keys[..keys.size - 1])
  if before.has(last) { before } else { before + [last] }
}

pub spec fn count_key(keys: [List<Text>], key: [Text]) -> Int { keys.count(other => other == key) }

pub spec fn describes_repeats(repeats: Repeats, keys: [List<Text>]) -> Bool {
  opaque

  repeats.count == keys.size - distinct(keys).size
    and repeats.recurring == distinct(keys).count(key => count_key(keys, key) > 1)
    and repeats.commonest.size == min(repeats.recurring, 3)
    and are_commonest(repeats.commonest, keys)
}

// These keys recur, and are in order. Any other that recurs comes after them all.
pub spec fn are_commonest(shown: [RecurringKey], keys: [List<Text>]) -> Bool {
  opaque

  (every each in shown { each.rows > 1 and each.rows == count_key(keys, each.key) })
    and shown.strictly_sorted((first, second) => ranks_before(first, second.key, second.rows))
    and every key: RowKey {
      count_key(keys, key) <= 1
        or (any each in shown { each.key == key })
        or every each in shown { ranks_before(each, key, count_key(keys, key)) }
    }
}

pub spec fn ranks_before(first: RecurringKey, key: RowKey, rows: Int) -> Bool {
  first.rows > rows or (first.rows == rows and first.key < key)
}

// Each row's cells in the key's columns and the watched ones, with all blanks alike.
pub spec fn records_in(rows: [List<Text>], schema: Schema, header: [Text]) -> [List<Text>] {
  rows.map(row => group_of(row, schema.key + names_in(schema), header))
}

// Whether a record's cell at this index is a number that isn't in the key.
pub spec fn is_by_value(schema: Schema, at: Int) -> Bool {
  (schema.key + names_in(schema)).get(at) is some(name)
    and schema.numbers.has(name)
    and not schema.key.has(name)
}

pub spec fn value_of(cell: Str) -> Number? {
  if cell.size <= Size.max_items() { read_number(cell) } else { none }
}

// The record, with each number that's compared by value in its shortest form.
pub spec fn respelled(cells: [Text], schema: Schema) -> [Text] {
  opaque

  range_list(0, cells.size).map(at => {
    if is_by_value(schema, at) and value_of(cells[at]) is some(number) {
      "{number}"
    } else {
      cells[at]
    }
  })
}

pub spec fn all_respelled(records: [List<Text>], schema: Schema) -> [List<Text>] {
  records.map(cells => respelled(cells, schema))
}

pub spec fn is_fingerprint(
  fingerprint: Fingerprint,
  records: [List<Text>],
  schema: Schema,
) -> Bool {
  fingerprint.rows == records.size
    and fingerprint.hash_sum == sum_of_hashes(records)
    and (fingerprint.value_sum is none) == records.is_empty()
    and (fingerprint.value_sum else 0) == sum_of_hashes(all_respelled(records, schema))
}

pub spec fn sum_of_hashes(records: [List<Text>]) -> Int {
  records.map(cells => hashed(cells)).sum()
}

// No row in a running program is too long to hash.
pub spec fn hashed(cells: [Text]) -> Int {
  opaque

  bytes = encoded(cells)
  if bytes.size <= Size.max_items() { short_hash(bytes) } else { 0 }
}

pub spec fn encoded(cells: [Text]) -> [u8] {
  cells.flat_map(cell => big_endian_bytes(cell.size, 8) + cell.bytes)
}
