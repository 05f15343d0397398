// What a profile has to say, in terms of the rows themselves. The claims on the profiler are
// written in these terms.

import ./profile { Field, Group, Profile }
import ./schema { Schema }
import ./summary { Number, Summary, read_number, summarize }

pub spec fn watches(schema: Schema, name: Str) -> Bool {
  schema.groups.has(name)
    or schema.categories.has(name)
    or schema.numbers.has(name)
    or schema.texts.has(name)
}

pub spec fn names_in(schema: Schema) -> [Text] {
  schema.groups + schema.categories + schema.numbers + schema.texts
}

pub spec fn is_good_header(schema: Schema, header: [Text]) -> Bool {
  are_each_once(names_in(schema), header) and are_each_once(schema.key, header)
}

// No name is listed twice, and the header has each one once.
pub spec fn are_each_once(names: [Text], header: [Text]) -> Bool {
  names.all_distinct(name => name)
    and every name in names { header.count(column => column == name) == 1 }
}

// The row has a cell for each column, and each of its numbers is blank or can be read.
pub spec fn is_good_row(schema: Schema, header: [Text], row: [Text]) -> Bool {
  row.size == header.size and every name in schema.numbers {
    is_blank_at(row, position_in(header, name))
      or number_at(row, position_in(header, name)) is not none
  }
}

pub spec fn position_in(header: [Text], name: Str) -> Int {
  header.find_where(column => column == name) else header.size
}

spec fn is_blank(cell: Str) -> Bool {
  every char in utf8_chars(cell) { is_blank_char(char) }
}

pub spec fn is_blank_at(row: [Text], position: Int) -> Bool {
  row.get(position) is some(cell) and is_blank(cell)
}

pub spec fn has_label_at(row: [Text], position: Int, label: Str) -> Bool {
  row.get(position) is some(cell) and cell == label and not is_blank(cell)
}

pub spec fn number_at(row: [Text], position: Int) -> Number? {
  if row.get(position) is some(cell) and not is_blank(cell) and cell.size <= Size.max_items() {
    read_number(cell)
  } else {
    none
  }
}

// A profile lists its fields by name, with the numbers last.
pub spec fn is_listed_before(schema: Schema, first: Str, second: Str) -> Bool {
  if schema.numbers.has(first) == schema.numbers.has(second) {
    first < second
  } else {
    schema.numbers.has(second)
  }
}

// The profile has just the schema's fields, and each is what counting its column gives.
pub spec fn describes(
  profile: Profile,
  schema: Schema,
  header: [Text],
  rows: [List<Text>],
) -> Bool {
  profile.rows == rows.size
    and (every name: Text { profile.fields.has(name) == watches(schema, name) })
    and profile.fields.keys()
      .strictly_sorted((first, second) => is_listed_before(schema, first, second))
    and every name, field in profile.fields { describes_field(field, name, schema, header, rows) }
}

pub spec fn describes_field(
  field: Field,
  name: Str,
  schema: Schema,
  header: [Text],
  rows: [List<Text>],
) -> Bool {
  position = position_in(header, name)
  if schema.numbers.has(name) {
    describes_numbers(field, schema, header, rows, position)
  } else {
    describes_labels(field, not schema.texts.has(name), rows, position)
  }
}

pub spec fn count_label(rows: [List<Text>], position: Int, label: Str) -> Int {
  rows.count(row => has_label_at(row, position, label))
}

// Some row has this label, and every row that isn't blank does.
pub spec fn is_sole_label(rows: [List<Text>], position: Int, label: Str) -> Bool {
  count_label(rows, position, label) > 0
    and every other: Text { other == label or count_label(rows, position, other) == 0 }
}

pub spec fn describes_labels(
  field: Field,
  is_category: Bool,
  rows: [List<Text>],
  position: Int,
) -> Bool {
  opaque

  field.blanks == rows.count(row => is_blank_at(row, position))
    and (every label: Text { count_label(rows, position, label) <= field.commonest })
    and (field.commonest == 0
      or any label: Text { count_label(rows, position, label) == field.commonest })
    and (if field.sole_value is some(label) {
      is_sole_label(rows, position, label)
    } else {
      every label: Text { not is_sole_label(rows, position, label) }
    })
    and match field.values {
      :categories(counts) => is_category
        and counts.keys().strictly_sorted((first, second) => first < second)
        and (every _, count in counts { count > 0 })
        and every label: Text {
          (counts.get(label) else 0) == count_label(rows, position, label)
        }
      :texts => not is_category
      :numbers(_) => false
    }
}

pub spec fn describes_numbers(
  field: Field,
  schema: Schema,
  header: [Text],
  rows: [List<Text>],
  position: Int,
) -> Bool {
  opaque

  field.blanks == rows.count(row => is_blank_at(row, position))
    and field.values is :numbers(numbers)
    and numbers.grouped_by == schema.groups.sorted()
    and is_highest_count(field.commonest, numbers_in(rows, position))
    and numbers.groups.keys().strictly_sorted((first, second) => first < second)
    and summarizes(numbers.all, numbers_in(rows, position))
    and field.sole_value
      == (if numbers.all is some(all) and all.low == all.high { some("{all.low}") } else { none })
    and every group: Group {
      summarizes(
        numbers.groups.get(group),
        numbers_in(rows_of(group, numbers.grouped_by, header, rows), position),
      )
    }
}

pub spec fn numbers_in(rows: [List<Text>], position: Int) -> [Number] {
  rows.filter_map(row => number_at(row, position))
}

pub spec fn group_of(row: [Text], grouped_by: [Text], header: [Text]) -> [Text] {
  grouped_by.map(name => label_at(row, position_in(header, name)))
}

pub spec fn label_at(row: [Text], position: Int) -> Text {
  if row.get(position) is some(cell) and not is_blank(cell) { cell } else { "" }
}

pub spec fn rows_of(
  group: Group,
  grouped_by: [Text],
  header: [Text],
  rows: [List<Text>],
) -> [List<Text>] {
  rows.filter(row => group_of(row, grouped_by, header) == group)
}

pub spec fn is_highest_count(count: Int, values: [Number]) -> Bool {
  opaque

  (every value in values { values.count(other => other == value) <= count })
    and if values.is_empty() {
      count == 0
    } else {
      any value in values { values.count(other => other == value) == count }
    }
}

// There's a summary if there are any values, and it has their count, their least and their
// greatest.
pub spec fn spans(summary: Summary?, values: [Number]) -> Bool {
  opaque

  found = summary else return values.is_empty()
  found.count == values.size
    and values.has(found.low)
    and values.has(found.high)
    and every value in values { found.low <= value <= found.high }
}

// Its mean and deviation are whatever `summarize` makes of the values in ascending order.
pub spec fn summarizes(summary: Summary?, values: [Number]) -> Bool {
  opaque

  spans(summary, values)
    and values.size <= Size.max_items()
    and identical(summary, summarize(values.sorted()))
}
