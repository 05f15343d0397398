// Reduces a batch to a profile, a row at a time.

part proofs/profiler

import ./fingerprint { Fingerprint, hash_of }
import ./key_tally { KeyTally }
import ./proofs/order
import ./profile { Field, Group, Numbers, Profile, Records, least_copied_rows }
import ./recount { group_of, is_blank_at, number_at, numbers_in, position_in, rows_of, summarizes }
import ./schema { Schema }
import ./summary { Number, Summary, max_magnitude, read_number, summarize }
import ./tally { Tally }

pub type HeaderError = listed_twice(Text) | missing_column(Text) | repeated_column(Text)

pub HeaderError is Shown {
  fn text(self) -> Text {
    match self {
      :listed_twice(name) => "the schema lists {name} twice"
      :missing_column(name) => "there's no column called {name}"
      :repeated_column(name) => "more than one column is called {name}"
    }
  }
}

pub type RowError = wrong_width(expected: Size, found: Size) | bad_number(row: Size, field: Text)

pub RowError is Shown {
  fn text(self) -> Text {
    match self {
      :wrong_width(expected, found) => "a row has {found} cells, and the header has {expected}"
      :bad_number(row, field) => "{field} in row {row} isn't a number within ±{max_magnitude}"
    }
  }
}

type LabelColumn { name: Text, position: Size, is_category: Bool, blanks: Size = 0, tally: Tally }

type NumberColumn {
  name: Text,
  position: Size,
  blanks: Size = 0,
  groups: Map<Group, List<Number>> = Map(),
}

// What's gathered if the schema has a key. The schema's lists are sorted.
type Recorder {
  schema: Schema,
  key_positions: List<Size>,
  // Where each of the schema's columns is, in an order that doesn't depend on the header's.
  positions: List<Size>,
  // For each of those, whether it's compared by value.
  is_by_value: List<Bool>,
  keys: KeyTally,
  whole: Fingerprint = Fingerprint {},
  groups: Map<Group, Fingerprint> = Map(),
}

pub type Profiler {
  width: Size,
  grouped_by: List<Text>,
  group_positions: List<Size>,
  rows: Size = 0,
  labels: List<LabelColumn>,
  numbers: List<NumberColumn>,
  recorder: Recorder?,
  // What it was given. Only claims can read these, and they take no memory.
  pub readonly schema: ProofOnly<Schema>,
  pub readonly header: ProofOnly<List<Text>>,
  pub readonly added: ProofOnly<List<List<Text>>>,
}
  claim @width == @header.size and @rows == @added.size
  claim are_label_columns(@labels, recount.names_in(@schema), @schema, @header)
  claim are_number_columns(@numbers, recount.names_in(@schema), @schema, @header)
  claim every column in @labels { column.has_read(@added) }
  claim @grouped_by == @schema.groups.sorted()
  claim @group_positions == @grouped_by.map(name => position_in(@header, name))
  claim every column in @numbers { column.has_read(@added, @grouped_by, @header) }
  claim has_recorded(@recorder, @schema, @header, @added)

// Starts a profile of rows whose cells are in the order of `header`.
pub fn Profiler.new(schema: Schema, header: [Text]) -> Profiler fails HeaderError {
  claim succeeds == recount.is_good_header(schema, header)
  claim if succeeds {
    identical(result.schema, schema) and result.header == header and result.added.is_empty()
  }

  // Sorting makes the profile the same however the schema is ordered.
  names = (schema.groups + schema.categories + schema.numbers + schema.texts).sorted()
  var labels = List<LabelColumn>(), numbers = List<NumberColumn>()
  for index, name in names {
    invariant names[..index].strictly_sorted((first, second) => first < second)
    invariant every done in names[..index] { header.count(column => column == done) == 1 }
    invariant are_label_columns(labels, names[..index], schema, header)
    invariant are_number_columns(numbers, names[..index], schema, header)
    invariant every column in labels { column.has_read([]) }
    invariant every column in numbers { column.blanks == 0 and column.groups.is_empty() }

    if index > 0 and names[index - 1] == name { fail :listed_twice(name) }
    position = position_of(name, header)
    if schema.numbers.has(name) {
      numbers.push(NumberColumn { name, position })
    } else {
      is_category = not schema.texts.has(name)
      labels.push(LabelColumn { name, position, is_category, tally: Tally() })
    }
  }

  prove recount.are_each_once(recount.names_in(schema), header)
  grouped_by = schema.groups.sorted()
  group_positions = grouped_by.map(name => position_of(name, header))
  Profiler {
    width: header.size,
    grouped_by,
    group_positions,
    labels,
    numbers,
    recorder: recorder_for(schema, header),
    schema: proof_only(schema),
    header: proof_only(header),
    added: proof_only([]),
  }
}

fn position_of(name: Str, header: [Text]) -> Size fails HeaderError {
  claim succeeds == (header.count(column => column == name) == 1)
  claim if succeeds { result == position_in(header, name) }

  if header.count(column => column == name) > 1 { fail :repeated_column(name) }
  header.find_where(column => column == name) else fail :missing_column(name)
}

// Counts a row. One that's refused leaves the profiler as it was.
pub fn Profiler.add(edit self, row: [Text]) fails RowError {
  claim succeeds == recount.is_good_row(@schema, @header, row)
  claim if fails { identical(self, old self) } else { @added == old @added + [row] }
  claim identical(@schema, old @schema) and @header == old @header

  if row.size != @width { fail :wrong_width(@width, row.size) }
  values = @numbers.map(column => column.read(row[column.position], @rows + 1))
  group = @group_positions.map(position => label_of(row[position]))

  for edit column in @labels { column.add(row[column.position]) }
  for index, edit column in @numbers { column.add(group, values[index]) }
  prove group == group_of(row, @grouped_by, @header)
  prove every at, column in @numbers { column.has_read(@added + [row], @grouped_by, @header) } by {
    number_is_added(column, old @numbers[at], @added, row, group, values[at], @grouped_by, @header)
  }

  if edit @recorder is some(recorder) { recorder.add(row, group, @header, @added) }
  prove has_recorded(@recorder, @schema, @header, @added + [row])
  @rows += 1
  @added = proof_only(@added + [row])
}

// Returns the profile of the rows that have been added.
pub fn Profiler.profile(self) -> Profile {
  claim recount.describes(result, @schema, @header, @added)

  var fields = Map.of(@labels, column => (column.name, column.field(@added)))
  prove fields.keys() == @labels.map(column => column.name)
  for at, column in @numbers {
    invariant fields.keys()
      == @labels.map(each => each.name) + @numbers[..at].map(each => each.name)
    invariant every name, field in fields {
      recount.describes_field(field, name, @schema, @header, @added)
    }

    fields[column.name] = column.field(@grouped_by, @schema, @header, @added)
  }

  proof columns_are_the_schemas(fields.keys(), @labels, @numbers, @schema, @header)
  Profile { rows: @rows, fields, records: @recorder?.records(@schema, @header, @added) }
}

// Profiles a batch that's all in memory.
pub fn profile_of(schema: Schema, header: [Text], rows: [List<Text>]) -> Profile {
  claim succeeds
    == (recount.is_good_header(schema, header)
      and every row in rows { recount.is_good_row(schema, header, row) })
  claim if succeeds { recount.describes(result, schema, header, rows) }

  var profiler = Profiler(schema, header)
  for at, row in rows {
    invariant identical(profiler.schema, schema)
      and profiler.header == header
      and profiler.added == rows[..at]

    profiler.add(row)
  }

  profiler.profile()
}

fn label_of(cell: Str) -> Text {
  if cell.is_blank() { "" } else { cell }
}

// Returns none if the schema has no key.
fn recorder_for(given: Schema, header: [Text]) -> Recorder? fails HeaderError {
  proved require recount.are_each_once(recount.names_in(given), header)
  claim succeeds == recount.are_each_once(given.key, header)
  claim if succeeds { has_recorded(result, given, header, []) }

  if given.key.is_empty() { return none }
  schema = given.sorted()
  for at in 1..schema.key.size {
    invariant schema.key[..at].strictly_sorted((first, second) => first < second)

    if schema.key[at - 1] == schema.key[at] { fail :listed_twice(schema.key[at]) }
  }

  key_positions = schema.key.map(name => position_of(name, header))
  watched = schema.groups + schema.categories + schema.numbers + schema.texts
  prove every name in watched { recount.watches(given, name) }
  prove every name in watched { header.count(column => column == name) == 1 }
  positions = key_positions + watched.map(name => position_of(name, header))
  is_by_value =
    (schema.key + watched).map(name => schema.numbers.has(name) and not schema.key.has(name))
  Recorder { schema, key_positions, positions, is_by_value, keys: KeyTally() }
}

fn Recorder.add(
  edit self,
  row: [Text],
  group: Group,
  header: ProofOnly<List<Text>>,
  rows: ProofOnly<List<List<Text>>>,
) {
  proved require @has_read(rows, header) and group == group_of(row, @schema.groups, header)
  claim @has_read(rows + [row], header) and identical(@schema, old @schema)

  key = labels_at(row, @key_positions)
  cells = labels_at(row, @positions)
  prove key == group_of(row, @schema.key, header)
  prove cells == group_of(row, @schema.key + recount.names_in(@schema), header)
  if key.any(cell => cell != "") { @keys.add(key) }
  prove @keys.added == recount.keys_in(rows + [row], @schema.key, header)

  hash = hash_of(cells)
  values = List.filled_by(cells.size, at => if @is_by_value[at] {
    shortest_form(cells[at])
  } else {
    cells[at]
  })

  prove values == recount.respelled(cells, @schema)
  value_hash = if values == cells { hash } else { hash_of(values) }
  @whole.add(hash, value_hash)
  @groups.get_or_insert(group, Fingerprint {}).add(hash, value_hash)
  proof one_more_record(rows, row, @schema, header)
  prove every other: Group {
    recount.is_fingerprint(
      @groups.get(other) else Fingerprint {},
      recount.records_in(rows_of(other, @schema.groups, header, rows + [row]), @schema, header),
      @schema,
    )
  } by {
    before = rows_of(other, @schema.groups, header, rows)
    one_more_record(before, row, @schema, header)
  }
}

fn labels_at(row: [Text], positions: [Size]) -> List<Text> {
  claim result == positions.map(position => recount.label_at(row, position))

  positions.map(position => label_of(row[position]))
}

// Spells a number with the fewest digits that read back as it, so each value has one spelling of
// its own. A blank stays as it is.
fn shortest_form(label: Str) -> Text {
  if read_number(label) is some(number) { "{number}" } else { label }
}

fn Recorder.records(
  self,
  schema: ProofOnly<Schema>,
  header: ProofOnly<List<Text>>,
  rows: ProofOnly<List<List<Text>>>,
) -> Records {
  proved require @has_read(rows, header) and recount.is_sorted_form(@schema, schema)
  claim recount.describes_records(result, schema, header, rows)

  Records {
    schema: @schema,
    repeats: @keys.repeats(),
    whole: @whole,
    groups: copyable_groups(@groups),
  }
}

// They're sorted, which leaves no trace of the order of the rows.
fn copyable_groups(groups: Map<Group, Fingerprint>) -> Map<Group, Fingerprint> {
  claim result.keys().strictly_sorted((first, second) => first < second)
  claim every group: Group {
    result.get(group)
      == if groups.get(group) is some(found) and found.rows >= 10 { some(found) } else { none }
  }

  var copyable = Map<Group, Fingerprint>()
  names = groups.keys().sorted()
  prove names.all_distinct(group => group)
  prove names.strictly_sorted((first, second) => first < second)
  for at, group in names {
    invariant copyable.keys().strictly_sorted((first, second) => first < second)
    invariant every done, fingerprint in copyable {
      names[..at].has(done) and groups.get(done) == fingerprint and fingerprint.rows >= 10
    }

    if groups[group].rows >= least_copied_rows { copyable[group] = groups[group] }
  }

  copyable
}

fn LabelColumn.add(edit self, cell: Str) {
  if cell.is_blank() { @blanks += 1 } else { @tally.add(cell) }
}

fn LabelColumn.field(self, rows: ProofOnly<List<List<Text>>>) -> Field {
  proved require @has_read(rows)
  claim recount.describes_labels(result, @is_category, rows, @position)

  Field {
    blanks: @blanks,
    commonest: @tally.commonest(),
    sole_value: @tally.sole_label(),
    values: if @is_category { :categories(@tally.sorted()) } else { :texts },
  }
}

// Returns none if the cell is blank.
fn NumberColumn.read(self, cell: Str, row: Size) -> Number? fails RowError {
  if cell.is_blank() { return none }
  some(read_number(cell) else fail :bad_number(row, @name))
}

fn NumberColumn.add(edit self, group: Group, value: Number?) {
  claim @has_added(old self, group, value)

  if value is some(number) { @groups.get_or_insert(group, []).push(number) } else { @blanks += 1 }
}

fn NumberColumn.field(
  self,
  grouped_by: List<Text>,
  schema: ProofOnly<Schema>,
  header: ProofOnly<List<Text>>,
  rows: ProofOnly<List<List<Text>>>,
) -> Field {
  proved require @has_read(rows, grouped_by, header) and grouped_by == schema.groups.sorted()
  claim recount.describes_numbers(result, schema, header, rows, @position)

  var values = List<Number>(), groups = Map<Group, Summary>()
  names = @groups.keys().sorted()
  prove names.all_distinct(group => group)
  prove names.strictly_sorted((first, second) => first < second)
  for at, group in names {
    invariant groups.keys() == names[..at]
    invariant every done, summary in groups {
      summarizes(summary, numbers_in(rows_of(done, grouped_by, header, rows), @position))
    }

    invariant every value: Number {
      values.count_of(value)
        == numbers_in_groups(names[..at], grouped_by, header, rows, @position).count_of(value)
    }

    spec group_rows = rows_of(group, grouped_by, header, rows)
    prove not names[..at].has(group) and not groups.has(group)
    prove every value: Number {
      numbers_in_groups(names[..at + 1], grouped_by, header, rows, @position).count_of(value)
        == values.count_of(value) + @groups[group].count_of(value)
    } by {
      one_more_group(names[..at], group, grouped_by, header, rows, @position, value)
    }

    // Sorted values leave no trace of the order of the rows, however they're summed.
    ascending = @groups[group].sorted()
    proof order.sorting_summarizes(ascending, group_rows, @position)
    values.extend(ascending)
    groups[group] = summarize(ascending) else panic("a group starts with its first value")
  }

  proof every_group(names, grouped_by, header, rows, @position)
  values.sort()
  all = summarize(values)
  proof order.sorting_summarizes(values, rows, @position)
  proof order.same_highest_count(values, numbers_in(rows, @position))

  // A group without a summary had no values, and the loop has dealt with the others.
  prove every group: Group { groups.has(group) == @groups.has(group) }
  prove every group: Group {
    summarizes(groups.get(group), numbers_in(rows_of(group, grouped_by, header, rows), @position))
  }

  Field {
    blanks: @blanks,
    commonest: longest_run(values),
    sole_value: if all is some(range) and range.low == range.high { "{range.low}" } else { none },
    values: :numbers(Numbers { all, grouped_by, groups }),
  }
}

fn longest_run(values: [Number]) -> Size {
  proved require values.is_sorted()
  claim recount.is_highest_count(result, values)

  var longest = 0, start = 0
  for at, value in values {
    invariant start == 0 or start < at
    invariant every index in 0..at { (values[index] == values[start]) == (index >= start) }
    invariant at == 0 or values[..at].count(other => other == values[start]) == at - start
    invariant at - start <= longest
    invariant every index in 0..start { values.count(other => other == values[index]) <= longest }
    invariant if at == 0 {
      longest == 0
    } else {
      any index in 0..at { values.count(other => other == values[index]) >= longest }
    }

    if value != values[start] { start = at }
    longest = max(longest, at + 1 - start)
  }

  longest
}
