// What's kept of a batch once its rows have been read.

import ./fingerprint { Fingerprint }
import ./schema { Schema }
import ./summary { Summary }

// A profile may have been read from a file, so its counts are checked against each other.
// It only has `records` if its schema had a key. old_profiles.stet lists what older ones lack.
pub data Profile { rows: Size, fields: Map<Text, Field>, records: Records? = none }
  where fields.all((_, field) => adds_up(field, rows)), "must have counts that add up to its rows"

pub data Field {
  blanks: Size,
  // How many rows have the value that's most common. A blank isn't a value.
  commonest: Size,
  // The field's value, if it has exactly one.
  sole_value: Text?,
  values: Values,
}

// What's known about a field's values, apart from the blank ones.
pub type Values = categories(Map<Text, Size>) | numbers(Numbers) | texts

internal fn Values.kind(self) -> Kind {
  match self {
    :categories(_) => :categories
    :numbers(_) => :numbers
    :texts => :texts
  }
}

pub type Kind = categories | numbers | texts

// A field as it was in an earlier batch, which had `rows` rows.
pub data PastField { rows: Size, field: read Field }

// How many of its rows had a value.
internal fn PastField.filled(self) -> Int { @rows - @field.blanks }

// A night on which the field had no values is called a blank night.
internal fn PastField.had_values(self) -> Bool { @field.blanks < @rows }

// A row's cells in the fields that the batch is grouped by. A blank one is empty.
pub type Group = List<Text>

// `all` is none if every cell was blank, and a group is only listed if it has a value.
pub data Numbers { all: Summary?, grouped_by: List<Text>, groups: Map<Group, Summary> }

// What's kept to tell whether records have arrived twice. The schema's lists are sorted.
pub data Records {
  schema: Schema,
  repeats: Repeats,
  whole: Fingerprint,
  // Only the groups that have enough rows to be called a copy.
  groups: Map<Group, Fingerprint>,
}
  where repeats.count + repeats.recurring <= whole.rows
    and groups.all((_, group) => least_copied_rows <= group.rows <= whole.rows)

pub const least_copied_rows = 10

// What can be a copy: a whole batch, or one of its groups.
pub type Part = whole | group(Group)

internal fn Records.fingerprint_of(self, part: Part) -> Fingerprint? {
  match part {
    :whole => @whole
    :group(group) => @groups.get(group)
  }
}

// A row's cells in the key's columns, in the order of their names. A blank one is empty.
pub type RowKey = List<Text>

pub data Repeats {
  // The rows that have a key, less the distinct keys.
  count: Size,
  // How many keys are in more than one row.
  recurring: Size,
  // The first few of those, with most rows first and then in text order.
  commonest: List<RecurringKey>,
} where recurring <= count and commonest.size == min(recurring, keys_shown)

pub const keys_shown = 3

pub data RecurringKey { key: RowKey, rows: Size }

fn adds_up(field: Field, rows: Size) -> Bool {
  claim if result and field.values is :categories(counts) {
    every _, count in counts { 0 < count <= rows - field.blanks }
  }

  filled = rows - field.blanks
  field.commonest <= filled and match field.values {
    :categories(counts) => are_parts_of(counts.values(), filled)
    :numbers(numbers) => (numbers.all?.count else 0) == filled
      and are_parts_of(numbers.groups.map((_, group) => group.count), filled)
    :texts => true
  }
}

fn are_parts_of(counts: [Size], total: Int) -> Bool {
  claim if result {
    every count in counts { 0 < count <= total }
  }

  var left = total
  for count in counts {
    if count == 0 or count > left { return false }
    left -= count
  }

  left == 0
}
