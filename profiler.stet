// Reduces a batch to a profile, a row at a time.

import ./profile { Field, Group, Numbers, Profile }
import ./summary { Number, Summary, max_magnitude, read_number, summarize }
import ./tally { Tally }

// The columns to watch, by name. Any others are ignored.
pub data Schema {
  // Categories that also divide the rows into groups, one for each combination of their values.
  groups: List<Text> = [],
  // Fields whose values recur from batch to batch, such as a region or a status.
  categories: List<Text> = [],
  // Measurements that have a usual level, such as a price or a weight.
  numbers: List<Text> = [],
  // Fields whose values needn't recur, such as an id, a timestamp or a comment.
  texts: List<Text> = [],
}

pub type HeaderError = listed_twice(Text) | missing_column(Text) | repeated_column(Text)

pub HeaderError is Shown {
  fn text(self) -> Text {
    match self {
      :listed_twice(name) => "the schema lists {name} twice"
      :missing_column(name) => "there's no column called {name}"
      :repeated_column(name) => "more than one column is called {name}"
    }
  }
}

pub type RowError = wrong_width(expected: Size, found: Size) | bad_number(row: Size, field: Text)

pub RowError is Shown {
  fn text(self) -> Text {
    match self {
      :wrong_width(expected, found) => "a row has {found} cells, and the header has {expected}"
      :bad_number(row, field) => "{field} in row {row} isn't a number within ±{max_magnitude}"
    }
  }
}

type LabelColumn { name: Text, position: Size, is_category: Bool, blanks: Size = 0, tally: Tally }

type NumberColumn {
  name: Text,
  position: Size,
  blanks: Size = 0,
  groups: Map<Group, List<Number>> = Map(),
}

pub type Profiler {
  width: Size,
  grouped_by: List<Text>,
  group_positions: List<Size>,
  rows: Size = 0,
  labels: List<LabelColumn>,
  numbers: List<NumberColumn>,
}

// Starts a profile of rows whose cells are in the order of `header`.
pub fn Profiler.new(schema: Schema, header: [Text]) -> Profiler fails HeaderError {
  claim if succeeds { result.has_read([]) and result.follows(header) }

  // Sorting makes the profile the same however the schema is ordered.
  names = (schema.groups + schema.categories + schema.numbers + schema.texts).sorted()
  var labels = List<LabelColumn>(), numbers = List<NumberColumn>()
  for index, name in names {
    if index > 0 and names[index - 1] == name { fail :listed_twice(name) }
    position = position_of(name, header)
    if schema.numbers.has(name) {
      numbers.push(NumberColumn { name, position })
    } else {
      is_category = not schema.texts.has(name)
      labels.push(LabelColumn { name, position, is_category, tally: Tally() })
    }
  }

  grouped_by = schema.groups.sorted()
  group_positions = grouped_by.map(name => position_of(name, header))
  Profiler { width: header.size, grouped_by, group_positions, labels, numbers }
}

fn position_of(name: Str, header: [Text]) -> Size fails HeaderError {
  claim if succeeds { is_at(name, result, header) }

  if header.count(column => column == name) > 1 { fail :repeated_column(name) }
  header.find_where(column => column == name) else fail :missing_column(name)
}

// Counts a row. One that's refused leaves the profiler as it was.
pub fn Profiler.add(edit self, row: [Text]) fails RowError {
  claim if fails { identical(self, old self) } else { @rows == old @rows + 1 }
  claim @labels.size == old @labels.size and @numbers.size == old @numbers.size
  claim if succeeds {
    (every at, column in @labels { column.has_added(old @labels[at], row) })
      and every at, column in @numbers { column.has_added(old @numbers[at], row) }
  }

  if row.size != @width { fail :wrong_width(@width, row.size) }
  values = @numbers.map(column => column.read(row[column.position], @rows + 1))
  group = @group_positions.map(position => label_of(row[position]))

  for edit column in @labels { column.add(row[column.position]) }
  for index, edit column in @numbers { column.add(group, values[index]) }
  @rows += 1
}

// Returns the profile of the rows that have been added.
pub fn Profiler.profile(self) -> Profile {
  claim result.rows == @rows
  claim every name, field in result.fields {
    (any column in @labels { column.name == name and column.is_reported_by(field) })
      or any column in @numbers {
        column.name == name and field.blanks == column.blanks and field.values is :numbers(_)
      }
  }

  var fields = Map.of(@labels, column => (column.name, column.field()))
  for column in @numbers { fields[column.name] = column.field(@grouped_by) }
  Profile { rows: @rows, fields }
}

// Profiles a batch that's all in memory.
pub fn profile_of(schema: Schema, header: [Text], rows: [List<Text>]) -> Profile {
  claim if succeeds { result.rows == rows.size }
  claim if succeeds {
    every name, field in result.fields {
      any position in 0..header.size {
        header[position] == name and counts_column(field, rows, position)
      }
    }
  }

  var profiler = Profiler(schema, header)
  for at, row in rows {
    invariant profiler.has_read(rows[..at]) and profiler.follows(header)

    profiler.add(row)
  }

  profiler.profile()
}

fn label_of(cell: Str) -> Text {
  if cell.is_blank() { "" } else { cell }
}

fn LabelColumn.add(edit self, cell: Str) {
  if cell.is_blank() { @blanks += 1 } else { @tally.add(cell) }
}

fn LabelColumn.field(self) -> Field {
  Field {
    blanks: @blanks,
    commonest: @tally.commonest(),
    sole_value: @tally.sole_label(),
    values: if @is_category { :categories(@tally.sorted()) } else { :texts },
  }
}

// Returns none if the cell is blank.
fn NumberColumn.read(self, cell: Str, row: Size) -> Number? fails RowError {
  if cell.is_blank() { return none }
  some(read_number(cell) else fail :bad_number(row, @name))
}

fn NumberColumn.add(edit self, group: Group, value: Number?) {
  if value is some(number) { @groups.get_or_insert(group, []).push(number) } else { @blanks += 1 }
}

fn NumberColumn.field(self, grouped_by: List<Text>) -> Field {
  var values = List<Number>(), groups = Map<Group, Summary>()
  for group in @groups.keys().sorted() {
    values.extend(@groups[group])
    groups[group] = summarize(@groups[group]) else panic("a group starts with its first value")
  }

  all = summarize(values)
  values.sort()
  Field {
    blanks: @blanks,
    commonest: longest_run(values),
    sole_value: if all is some(range) and range.low == range.high { "{range.low}" } else { none },
    values: :numbers(Numbers { all, grouped_by, groups }),
  }
}

fn longest_run(values: [Number]) -> Size {
  var longest = 0, start = 0
  for at, value in values {
    if value != values[start] { start = at }
    longest = max(longest, at + 1 - start)
  }

  longest
}

// The claims above are written in terms of these definitions.

spec fn is_blank_at(row: [Text], position: Int) -> Bool {
  row.get(position) is some(cell) and cell.is_blank()
}

spec fn has_label_at(row: [Text], position: Int, label: Str) -> Bool {
  row.get(position) is some(cell) and cell == label and not cell.is_blank()
}

spec fn counts_column(field: Field, rows: [List<Text>], position: Int) -> Bool {
  field.blanks == rows.count(row => is_blank_at(row, position))
    and if field.values is :categories(counts) {
      every label: Text {
        (counts.get(label) else 0) == rows.count(row => has_label_at(row, position, label))
      }
    }
}

spec fn is_at(name: Str, position: Size, header: [Text]) -> Bool {
  position < header.size and header[position] == name
}

spec fn Profiler.follows(self, header: [Text]) -> Bool {
  (every column in @labels { is_at(column.name, column.position, header) })
    and every column in @numbers { is_at(column.name, column.position, header) }
}

spec fn Profiler.has_read(self, rows: [List<Text>]) -> Bool {
  @rows == rows.size
    and (every column in @labels { column.has_read(rows) })
    and every column in @numbers {
      column.blanks == rows.count(row => is_blank_at(row, column.position))
    }
}

spec fn LabelColumn.has_read(self, rows: [List<Text>]) -> Bool {
  @blanks == rows.count(row => is_blank_at(row, @position)) and every label: Text {
    @tally.count_of(label) == rows.count(row => has_label_at(row, @position, label))
  }
}

spec fn LabelColumn.has_added(self, before: LabelColumn, row: [Text]) -> Bool {
  @name == before.name
    and @position == before.position
    and @blanks == before.blanks + (if is_blank_at(row, @position) { 1 } else { 0 })
    and every label: Text {
      @tally.count_of(label)
        == before.tally.count_of(label) + (if has_label_at(row, @position, label) { 1 } else { 0 })
    }
}

spec fn NumberColumn.has_added(self, before: NumberColumn, row: [Text]) -> Bool {
  @name == before.name
    and @position == before.position
    and @blanks == before.blanks + (if is_blank_at(row, @position) { 1 } else { 0 })
}

spec fn LabelColumn.is_reported_by(self, field: Field) -> Bool {
  field.blanks == @blanks
    and if field.values is :categories(counts) {
      every label: Text { (counts.get(label) else 0) == @tally.count_of(label) }
    }
}
