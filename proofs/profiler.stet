// What a profiler's columns hold after some rows.

part of profiler

spec fn LabelColumn.has_read(self, rows: [List<Text>]) -> Bool {
  opaque

  @blanks == rows.count(row => is_blank_at(row, @position)) and every label: Text {
    @tally.count_of(label) == recount.count_label(rows, @position, label)
  }
}

spec fn NumberColumn.has_read(
  self,
  rows: [List<Text>],
  grouped_by: [Text],
  header: [Text],
) -> Bool {
  opaque

  @blanks == rows.count(row => is_blank_at(row, @position))
    and (every row in rows {
      number_at(row, @position) is none
        or any group, _ in @groups { group_of(row, grouped_by, header) == group }
    })
    and every group: Group {
      identical(
        @groups.get(group) else [],
        numbers_in(rows_of(group, grouped_by, header, rows), @position),
      )
    }
}

// There's a column for each of `names` that isn't a number, in order.
spec fn are_label_columns(
  columns: [LabelColumn],
  names: [Text],
  schema: Schema,
  header: [Text],
) -> Bool {
  columns.strictly_sorted((first, second) => first.name < second.name)
    and (every name in names {
      schema.numbers.has(name) or any column in columns { column.name == name }
    })
    and every column in columns {
      names.has(column.name)
        and not schema.numbers.has(column.name)
        and column.position == position_in(header, column.name)
        and column.position < header.size
        and column.is_category == not schema.texts.has(column.name)
    }
}

spec fn are_number_columns(
  columns: [NumberColumn],
  names: [Text],
  schema: Schema,
  header: [Text],
) -> Bool {
  columns.strictly_sorted((first, second) => first.name < second.name)
    and (every name in names {
      not schema.numbers.has(name) or any column in columns { column.name == name }
    })
    and every column in columns {
      names.has(column.name)
        and schema.numbers.has(column.name)
        and column.position == position_in(header, column.name)
        and column.position < header.size
    }
}

proof fn columns_are_the_schemas(
  names: [Text],
  labels: [LabelColumn],
  numbers: [NumberColumn],
  schema: Schema,
  header: [Text],
) {
  require are_label_columns(labels, recount.names_in(schema), schema, header)
  require are_number_columns(numbers, recount.names_in(schema), schema, header)
  require names == labels.map(column => column.name) + numbers.map(column => column.name)
  claim every name: Text { names.has(name) == recount.watches(schema, name) }
  claim names.strictly_sorted((first, second) => recount.is_listed_before(schema, first, second))
}

spec fn NumberColumn.has_added(self, before: NumberColumn, group: Group, value: Number?) -> Bool {
  @name == before.name
    and @position == before.position
    and @blanks == before.blanks + (if value is none { 1 } else { 0 })
    and (value is none or @groups.has(group))
    and (every other, _ in before.groups { @groups.has(other) })
    and every other: Group {
      earlier = before.groups.get(other) else []
      identical(
        @groups.get(other) else [],
        if other == group and value is some(number) { earlier + [number] } else { earlier },
      )
    }
}

proof fn number_is_added(
  after: NumberColumn,
  before: NumberColumn,
  rows: [List<Text>],
  row: [Text],
  group: Group,
  value: Number?,
  grouped_by: [Text],
  header: [Text],
) {
  require before.has_read(rows, grouped_by, header), after.has_added(before, group, value)
  require group == group_of(row, grouped_by, header)
  require identical(value, number_at(row, before.position)),
    (value is none) == is_blank_at(row, before.position)
  claim after.has_read(rows + [row], grouped_by, header)
}

// The numbers of the rows that are in any of these groups.
spec fn numbers_in_groups(
  groups: [Group],
  grouped_by: [Text],
  header: [Text],
  rows: [List<Text>],
  position: Int,
) -> [Number] {
  numbers_in(
    rows.filter(row => any group in groups { group_of(row, grouped_by, header) == group }),
    position,
  )
}

proof fn one_more_group(
  groups: [Group],
  group: Group,
  grouped_by: [Text],
  header: [Text],
  rows: [List<Text>],
  position: Int,
  value: Number,
) {
  require not groups.has(group)
  claim numbers_in_groups(groups + [group], grouped_by, header, rows, position).count_of(value)
    == numbers_in_groups(groups, grouped_by, header, rows, position).count_of(value)
      + numbers_in(rows_of(group, grouped_by, header, rows), position).count_of(value)

  if rows.size > 0 {
    one_more_group(groups, group, grouped_by, header, rows[..rows.size - 1], position, value)
  }
}

proof fn every_group(
  groups: [Group],
  grouped_by: [Text],
  header: [Text],
  rows: [List<Text>],
  position: Int,
) {
  require every row in rows {
    number_at(row, position) is none
      or any group in groups { group_of(row, grouped_by, header) == group }
  }

  claim identical(
    numbers_in_groups(groups, grouped_by, header, rows, position),
    numbers_in(rows, position),
  )

  if rows.size > 0 {
    every_group(groups, grouped_by, header, rows[..rows.size - 1], position)
  }
}

// There's a recorder just if the schema has a key, and it has read these rows.
spec fn has_recorded(
  recorder: Recorder?,
  schema: Schema,
  header: [Text],
  rows: [List<Text>],
) -> Bool {
  opaque

  found = recorder else return schema.key.is_empty()
  not schema.key.is_empty()
    and recount.is_sorted_form(found.schema, schema)
    and found.has_read(rows, header)
}

spec fn Recorder.has_read(self, rows: [List<Text>], header: [Text]) -> Bool {
  opaque

  @key_positions == @schema.key.map(name => position_in(header, name))
    and @positions
      == (@schema.key + recount.names_in(@schema)).map(name => position_in(header, name))
    and @is_by_value.size == @positions.size
    and (every at in 0..@positions.size { @is_by_value[at] == recount.is_by_value(@schema, at) })
    and @keys.added == recount.keys_in(rows, @schema.key, header)
    and recount.is_fingerprint(@whole, recount.records_in(rows, @schema, header), @schema)
    and every group: Group {
      recount.is_fingerprint(
        @groups.get(group) else Fingerprint {},
        recount.records_in(rows_of(group, @schema.groups, header, rows), @schema, header),
        @schema,
      )
    }
}

proof fn one_more_record(rows: [List<Text>], row: [Text], schema: Schema, header: [Text]) {
  claim recount.sum_of_hashes(recount.records_in(rows + [row], schema, header))
    == recount.sum_of_hashes(recount.records_in(rows, schema, header))
      + recount.hashed(group_of(row, schema.key + recount.names_in(schema), header))
  claim recount.sum_of_hashes(
    recount.all_respelled(recount.records_in(rows + [row], schema, header), schema)
  )
    == recount.sum_of_hashes(
      recount.all_respelled(recount.records_in(rows, schema, header), schema)
    )
      + recount.hashed(
        recount.respelled(group_of(row, schema.key + recount.names_in(schema), header), schema)
      )
}
