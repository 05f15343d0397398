// Reduces a batch to a profile, a row at a time.

import ./profile { Field, Profile }
import ./tally { Tally }

// The columns to watch, by name. Any others are ignored.
pub data Schema {
  // Fields whose values recur from batch to batch, such as a region or a status.
  categories: List<Text> = [],
  // Fields whose values needn't recur, such as an id, a timestamp or a comment.
  texts: List<Text> = [],
}

pub type HeaderError = listed_twice(Text) | missing_column(Text) | repeated_column(Text)

pub HeaderError is Shown {
  fn text(self) -> Text {
    match self {
      :listed_twice(name) => "the schema lists {name} twice"
      :missing_column(name) => "there's no column called {name}"
      :repeated_column(name) => "more than one column is called {name}"
    }
  }
}

pub type RowError = wrong_width(expected: Size, found: Size)

pub RowError is Shown {
  fn text(self) -> Text {
    match self {
      :wrong_width(expected, found) => "a row has {found} cells, and the header has {expected}"
    }
  }
}

type LabelColumn { name: Text, position: Size, is_category: Bool, blanks: Size = 0, tally: Tally }

pub type Profiler { width: Size, rows: Size = 0, labels: List<LabelColumn> }

// Starts a profile of rows whose cells are in the order of `header`.
pub fn Profiler.new(schema: Schema, header: [Text]) -> Profiler fails HeaderError {
  // Sorting makes the profile the same however the schema is ordered.
  names = (schema.categories + schema.texts).sorted()
  var labels = List<LabelColumn>()
  for index, name in names {
    if index > 0 and names[index - 1] == name { fail :listed_twice(name) }
    position = position_of(name, header)
    is_category = schema.categories.has(name)
    labels.push(LabelColumn { name, position, is_category, tally: Tally() })
  }

  Profiler { width: header.size, labels }
}

fn position_of(name: Str, header: [Text]) -> Size fails HeaderError {
  if header.count(column => column == name) > 1 { fail :repeated_column(name) }
  header.find_where(column => column == name) else fail :missing_column(name)
}

// Counts a row. One that's refused leaves the profiler as it was.
pub fn Profiler.add(edit self, row: [Text]) fails RowError {
  if row.size != @width { fail :wrong_width(@width, row.size) }
  for edit column in @labels { column.add(row[column.position]) }
  @rows += 1
}

// Returns the profile of the rows that have been added.
pub fn Profiler.profile(self) -> Profile {
  Profile { rows: @rows, fields: Map.of(@labels, column => (column.name, column.field())) }
}

// Profiles a batch that's all in memory.
pub fn profile_of(schema: Schema, header: [Text], rows: [List<Text>]) -> Profile {
  var profiler = Profiler(schema, header)
  for row in rows { profiler.add(row) }
  profiler.profile()
}

fn LabelColumn.add(edit self, cell: Str) {
  if cell.is_blank() { @blanks += 1 } else { @tally.add(cell) }
}

fn LabelColumn.field(self) -> Field {
  Field {
    blanks: @blanks,
    values: if @is_category { :categories(@tally.sorted()) } else { :texts },
  }
}
