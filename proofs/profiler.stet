// What a profiler's columns hold after some rows.

part of profiler

spec fn LabelColumn.has_read(self, rows: [List<Text>]) -> Bool {
  opaque

  @blanks == rows.count(row => is_blank_at(row, @position)) and every label: Text {
    @tally.count_of(label) == recount.count_label(rows, @position, label)
  }
}

spec fn NumberColumn.has_read(self, rows: [List<Text>]) -> Bool {
  opaque

  @blanks == rows.count(row => is_blank_at(row, @position))
}

// There's a column for each of `names` that isn't a number, in order.
spec fn are_label_columns(
  columns: [LabelColumn],
  names: [Text],
  schema: Schema,
  header: [Text],
) -> Bool {
  columns.strictly_sorted((first, second) => first.name < second.name)
    and (every name in names {
      schema.numbers.has(name) or any column in columns { column.name == name }
    })
    and every column in columns {
      names.has(column.name)
        and not schema.numbers.has(column.name)
        and column.position == position_in(header, column.name)
        and column.position < header.size
        and column.is_category == not schema.texts.has(column.name)
    }
}

spec fn are_number_columns(
  columns: [NumberColumn],
  names: [Text],
  schema: Schema,
  header: [Text],
) -> Bool {
  columns.strictly_sorted((first, second) => first.name < second.name)
    and (every name in names {
      not schema.numbers.has(name) or any column in columns { column.name == name }
    })
    and every column in columns {
      names.has(column.name)
        and schema.numbers.has(column.name)
        and column.position == position_in(header, column.name)
        and column.position < header.size
    }
}

proof fn columns_are_the_schemas(
  names: [Text],
  labels: [LabelColumn],
  numbers: [NumberColumn],
  schema: Schema,
  header: [Text],
) {
  require are_label_columns(labels, recount.names_in(schema), schema, header)
  require are_number_columns(numbers, recount.names_in(schema), schema, header)
  require names == labels.map(column => column.name) + numbers.map(column => column.name)
  claim every name: Text { names.has(name) == recount.watches(schema, name) }
  claim names.strictly_sorted((first, second) => recount.is_listed_before(schema, first, second))
}
