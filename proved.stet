// The rules that take more than one call to state, proved of the calls that users make.

import ./oddbatch {
  Batch, Finding, History, Number, Options, Profile, Profiler, Schema, judge, profile_of,
}
import ./proofs/order
import ./recount { count_label, describes_field, is_blank_at, numbers_in, position_in, rows_of }
import ./rules

// The same rows in another order are refused alike, or else get the same profile and the same
// report.
pub proof fn row_order_makes_no_difference(
  schema: Schema,
  header: [Text],
  rows: [List<Text>],
  reordered: [List<Text>],
  past: History,
  batch: Batch,
  options: Options,
) {
  require is_permutation(rows, reordered)
  claim if profile_of(schema, header, rows) succeeds {
    if profile_of(schema, header, reordered) fails _ { false }
  }

  claim if profile_of(schema, header, rows) returns first {
    if profile_of(schema, header, reordered) returns second {
      identical(first, second)
        and identical(
          judge(past, Batch { ..batch, profile: first }, options),
          judge(past, Batch { ..batch, profile: second }, options),
        )
    }
  }

  if profile_of(schema, header, rows) returns first {
    if profile_of(schema, header, reordered) returns second {
      order.one_profile(first, second, schema, header, rows, reordered)
    }
  }
}

// That's also true of rows that are added one at a time.
pub proof fn order_of_adding_makes_no_difference(first: Profiler, second: Profiler) {
  require identical(first.schema, second.schema), first.header == second.header
  require is_permutation(first.added, second.added)
  claim if first.profile() returns one {
    if second.profile() returns other { identical(one, other) }
  }

  if first.profile() returns one {
    if second.profile() returns other {
      order.one_profile(one, other, first.schema, first.header, first.added, second.added)
    }
  }
}

// Whatever a finding says of a batch's rows is what counting those rows gives.
pub proof fn counts_in_findings_are_exact(
  schema: Schema,
  header: [Text],
  rows: [List<Text>],
  past: History,
  batch: Batch,
  options: Options,
) {
  require recount.describes(batch.profile, schema, header, rows)
  claim if judge(past, batch, options) returns report {
    every finding in report.findings { agrees_with(finding, schema, header, rows) }
  }

  if judge(past, batch, options) returns report {
    prove every finding in report.findings { agrees_with(finding, schema, header, rows) } by {
      exact_finding_agrees(finding, batch.profile, schema, header, rows)
    }
  }
}

// A batch or a group with another's rows is a copy of it, in the sense of the claims on `judge`.
// The order of the rows, of the columns and of the schema's lists makes no difference, and nor does
// the spelling of numbers.
pub proof fn same_rows_are_a_copy(sorted: Schema, first: Delivery, second: Delivery) {
  require not sorted.key.is_empty(), first.has_schema(sorted), second.has_schema(sorted)
  claim if not first.rows.is_empty()
      and are_same_records(first.records(sorted), second.records(sorted), sorted) {
    rules.is_copy(:whole, first.profile, second.profile)
  }

  claim every group: List<Text> {
    if first.records_of(group, sorted).size >= 10
        and are_same_records(
          first.records_of(group, sorted),
          second.records_of(group, sorted),
          sorted,
        ) {
      rules.is_copy(:group(group), first.profile, second.profile)
    }
  }

  prove first.profile.records is some(records) and identical(records.schema, sorted)
  prove second.profile.records is some(records) and identical(records.schema, sorted)

  same_sum_by_value(first.records(sorted), second.records(sorted), sorted)
  prove every group: List<Text> {
    if first.records_of(group, sorted).size >= 10
        and are_same_records(
          first.records_of(group, sorted),
          second.records_of(group, sorted),
          sorted,
        ) {
      rules.is_copy(:group(group), first.profile, second.profile)
    }
  } by {
    same_sum_by_value(first.records_of(group, sorted), second.records_of(group, sorted), sorted)
  }
}

spec fn are_same_records(first: [List<Text>], second: [List<Text>], schema: Schema) -> Bool {
  is_permutation(first, second)
    or is_permutation(recount.all_respelled(first, schema), recount.all_respelled(second, schema))
}

proof fn same_sum_by_value(first: [List<Text>], second: [List<Text>], schema: Schema) {
  claim if are_same_records(first, second, schema) {
    first.size == second.size
      and recount.sum_of_hashes(recount.all_respelled(first, schema))
        == recount.sum_of_hashes(recount.all_respelled(second, schema))
  }
}

// Two records are respelled alike if they only differ in how they spell the same numbers, outside
// the key. Every other cell is left as it's spelled.
pub proof fn only_spelling_of_numbers_is_ignored(schema: Schema, first: [Text], second: [Text]) {
  spec names = schema.key + recount.names_in(schema)

  require first.size == names.size, second.size == names.size

  claim if every at, name in names {
    first[at] == second[at]
      or (schema.numbers.has(name)
        and not schema.key.has(name)
        and recount.value_of(first[at]) is some(number)
        and recount.value_of(second[at]) == number)
  } {
    recount.respelled(first, schema) == recount.respelled(second, schema)
  }

  claim every at, name in names {
    if schema.key.has(name) or not schema.numbers.has(name) {
      recount.respelled(first, schema)[at] == first[at]
    }
  }
}

// The same rows, spelled the same, are also a copy of a batch that an earlier release profiled.
pub proof fn same_spelling_is_a_copy_of_an_old_batch(
  sorted: Schema,
  first: Delivery,
  second: Delivery,
  saved: Profile,
) {
  require not sorted.key.is_empty(), first.has_schema(sorted), second.has_schema(sorted)
  require rules.is_form_of(saved, second.profile)
  claim if not first.rows.is_empty()
      and is_permutation(first.records(sorted), second.records(sorted)) {
    rules.is_copy(:whole, first.profile, saved)
  }

  claim every group: List<Text> {
    if first.records_of(group, sorted).size >= 10
        and is_permutation(first.records_of(group, sorted), second.records_of(group, sorted)) {
      rules.is_copy(:group(group), first.profile, saved)
    }
  }

  prove first.profile.records is some(records) and identical(records.schema, sorted)
  prove second.profile.records is some(records) and identical(records.schema, sorted)

  order.same_sum(first.records(sorted), second.records(sorted))
  prove every group: List<Text> {
    if first.records_of(group, sorted).size >= 10
        and is_permutation(first.records_of(group, sorted), second.records_of(group, sorted)) {
      rules.is_copy(:group(group), first.profile, saved)
    }
  } by {
    order.same_sum(first.records_of(group, sorted), second.records_of(group, sorted))
  }
}

// A profile, and what it was made from.
pub data Delivery { profile: Profile, schema: Schema, header: List<Text>, rows: List<List<Text>> }

spec fn Delivery.has_schema(self, sorted: Schema) -> Bool {
  recount.describes(@profile, @schema, @header, @rows) and recount.is_sorted_form(sorted, @schema)
}

spec fn Delivery.records(self, sorted: Schema) -> [List<Text>] {
  recount.records_in(@rows, sorted, @header)
}

spec fn Delivery.records_of(self, group: List<Text>, sorted: Schema) -> [List<Text>] {
  recount.records_in(rows_of(group, sorted.groups, @header, @rows), sorted, @header)
}

spec fn agrees_with(finding: Finding, schema: Schema, header: [Text], rows: [List<Text>]) -> Bool {
  match finding {
    :odd_volume(found) => found.rows == rows.size
    :odd_blanks(found) => found.rows == rows.size
      and found.blanks == rows.count(row => is_blank_at(row, position_in(header, found.field)))
    :vanished_category(found) =>
      count_label(rows, position_in(header, found.field), found.category) == 0
    :odd_category(found) => found.rows == rows.size
      and found.count == count_label(rows, position_in(header, found.field), found.category)
    :frozen_field(found) => {
      position = position_in(header, found.field)
      values = numbers_in(rows, position)
      found.count == rows.size - rows.count(row => is_blank_at(row, position))
        and if schema.numbers.has(found.field) {
          any value: Number {
            values.has(value)
              and found.value == "{value}"
              and every other in values { other == value }
          }
        } else {
          recount.is_sole_label(rows, position, found.value)
        }
    }
    :shifted_values(shift) => {
      position = position_in(header, shift.field)
      shift.count == numbers_in(rows, position).size and every each in shift.groups {
        each.count
          == numbers_in(rows_of(each.group, schema.groups.sorted(), header, rows), position).size
      }
    }
    :odd_range(found) => {
      values = numbers_in(rows, position_in(header, found.field))
      (any value in values { value == found.low })
        and (any value in values { value == found.high })
        and every value in values { found.low <= value <= found.high }
    }
    :repeated_keys(found) => {
      keys = recount.keys_in(rows, schema.key.sorted(), header)
      found.rows == rows.size
        and found.columns == schema.key.sorted()
        and found.repeats == keys.size - recount.distinct(keys).size
        and found.recurring == recount.distinct(keys).count(key => recount.count_key(keys, key) > 1)
        and found.commonest.size == min(found.recurring, 3)
        and recount.are_commonest(found.commonest, keys)
    }
    :copied_batch(found) => found.rows == rows.size
    :copied_group(found) =>
      found.rows == rows_of(found.group, schema.groups.sorted(), header, rows).size
  }
}

proof fn exact_finding_agrees(
  finding: Finding,
  profile: Profile,
  schema: Schema,
  header: [Text],
  rows: [List<Text>],
) {
  require recount.describes(profile, schema, header, rows), finding.is_exact(profile)
  claim agrees_with(finding, schema, header, rows)

  if field_named_by(finding) is some(name) and profile.fields.get(name) is some(field) {
    position = position_in(header, name)
    prove describes_field(field, name, schema, header, rows)
    if field.values is :numbers(numbers) {
      prove recount.describes_numbers(field, schema, header, rows, position)
      prove recount.spans(numbers.all, numbers_in(rows, position))
      prove every group: List<Text> {
        recount.spans(
          numbers.groups.get(group),
          numbers_in(rows_of(group, schema.groups.sorted(), header, rows), position),
        )
      }

      if numbers.all is some(all) {
        prove numbers_in(rows, position).has(all.low) and numbers_in(rows, position).has(all.high)
        prove every value in numbers_in(rows, position) { all.low <= value <= all.high }
      }
    }
  }
}

spec fn field_named_by(finding: Finding) -> Text? {
  match finding {
    :odd_volume(_) | :repeated_keys(_) | :copied_batch(_) | :copied_group(_) => none
    :odd_blanks(found) => some(found.field)
    :vanished_category(found) => some(found.field)
    :odd_category(found) => some(found.field)
    :frozen_field(found) => some(found.field)
    :shifted_values(found) => some(found.field)
    :odd_range(found) => some(found.field)
  }
}
