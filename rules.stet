// The terms in which the claims on `judge` state the rules of README.md and NOTES.md. They're
// written apart from the checks, and share no code with them, so that one slip can't change both.
// The exception is `has_unreported_shortfall`, which rests on statistics that are only tested.

import ./categories
import ./finding { Finding }
import ./fingerprint { Fingerprint }
import ./history { Batch, precedes }
import ./judging { Report }
import ./profile { Field, Group, Numbers, Part, PastField, Profile, Records }
import ./summary { Summary }
import ./usual { Options }

// What a field is compared with: itself in each baseline batch that had rows, and had it as the
// same kind.
pub spec fn earlier(name: Str, field: Field, baseline: [read Batch]) -> [PastField] {
  baseline.filter_map(batch => {
    if batch.profile.rows > 0
        and batch.profile.fields.get(name) is some(then)
        and are_same_kind(field, then) {
      some(PastField { rows: batch.profile.rows, field: then })
    } else {
      none
    }
  })
}

spec fn are_same_kind(first: Field, second: Field) -> Bool {
  (first.values, second.values) is (:categories(_), :categories(_))
    | (:numbers(_), :numbers(_))
    | (:texts, :texts)
}

pub spec fn categories_of(field: Field) -> Map<Text, Size> {
  if field.values is :categories(counts) { counts } else { Map() }
}

pub spec fn lacks(counts: Map<Text, Size>, category: Str) -> Bool {
  (counts.get(category) else 0) == 0
}

// Whether a finding's counts of earlier batches are those of `past`.
pub spec fn counts_batches(finding: Finding, past: [PastField]) -> Bool {
  if finding is :vanished_category(found) {
    found.batches == past.size
      and found.seen_in == past.count(then => not lacks(categories_of(then.field), found.category))
  }
}

pub spec fn counts_baseline(finding: Finding, profile: Profile, baseline: [read Batch]) -> Bool {
  if finding is :vanished_category(found) {
    profile.fields.get(found.field) is some(field)
      and counts_batches(finding, earlier(found.field, field, baseline))
  }
}

// The earlier batches that say which categories are regular, which are lost, and what their floors
// are. If more than half of them had a value in the field, it's just those.
pub spec fn deciding(past: [PastField]) -> [PastField] {
  with_values = past.filter(then => then.field.blanks < then.rows)
  if 2 * with_values.size > past.size { with_values } else { past }
}

// The categories that were in every one of the earlier batches.
pub spec fn regular(past: [PastField]) -> [Text] {
  first = past.first() else return []
  categories_of(first.field).keys().filter(category => is_regular(category, past))
}

pub spec fn is_regular(category: Str, past: [PastField]) -> Bool {
  not past.is_empty() and every then in past { not lacks(categories_of(then.field), category) }
}

pub spec fn count_lost(counts: Map<Text, Size>, past: [PastField]) -> Int {
  regular(past).count(category => lacks(counts, category))
}

// Rule 6: a batch has lost at least five of the regular categories, at least a quarter of them, and
// more than twice as many as any earlier batch lacked of those that all of the others had.
pub spec fn has_lost_many(counts: Map<Text, Size>, past: [PastField]) -> Bool {
  opaque

  lost = count_lost(counts, past)
  lost >= 5 and 4 * lost >= regular(past).size and every at, then in past {
    lost > 2 * count_lost(categories_of(then.field), past.without(at))
  }
}

// Whether each regular category that a batch lacks is reported as vanished.
pub spec fn names_lost(
  findings: [Finding],
  name: Str,
  counts: Map<Text, Size>,
  past: [PastField],
) -> Bool {
  every category in regular(past) {
    if lacks(counts, category) { names(findings, name, category) }
  }
}

pub spec fn names(findings: [Finding], name: Str, category: Str) -> Bool {
  any finding in findings {
    finding is :vanished_category(found) and found.field == name and found.category == category
  }
}

// A batch that has lost many of a field's categories is never normal. If the field has enough
// history, each one is named.
pub spec fn reports_losses(
  report: Report,
  name: Str,
  field: Field,
  baseline: [read Batch],
  options: Options,
) -> Bool {
  past = deciding(earlier(name, field, baseline))
  if field.values is :categories(counts) and has_lost_many(counts, past) {
    report.verdict != :normal
      and if past.size >= options.min_history { names_lost(report.findings, name, counts, past) }
  }
}

// Whether a field has too little history for some check. Numbers need batches that had some, and so
// do values that may be frozen, and categories that seem to fall short. A number's groups of ten
// values or more need history too. An empty batch only needs it for the categories that it lacks.
pub spec fn is_unjudged(
  name: Str,
  profile: Profile,
  baseline: [read Batch],
  options: Options,
) -> Bool {
  field = profile.fields.get(name) else return false
  past = earlier(name, field, baseline)
  if baseline.size < options.min_history { return true }
  if may_fall_short(name, field, profile.rows, past, options) { return true }
  if profile.rows == 0 { return false }
  if has_a_number(field) {
    past.count(then => has_a_number(then.field)) < options.min_history
      or (field.values is :numbers(numbers) and rests_on_young_groups(numbers, past, options))
  } else {
    past.size < options.min_history or may_be_frozen(field, profile.rows, past, options)
  }
}

// The deciding batches show that categories are absent or too small, but are too few to say so.
spec fn may_fall_short(
  name: Str,
  field: Field,
  rows: Size,
  past: [PastField],
  options: Options,
) -> Bool {
  deciding(past).size < options.min_history
    and field.values is :categories(counts)
    and (has_lost_many(counts, deciding(past))
      or if rows == 0 {
        lacks_large_category(counts, past)
      } else {
        past.size >= options.min_history
          and has_unreported_shortfall(
            categories.check(name, counts, rows, past, options).findings,
            counts,
            rows,
            past,
            options,
          )
      })
}

// The deciding batches say that a category falls short, and no finding is about it.
pub spec fn has_unreported_shortfall(
  findings: [Finding],
  counts: Map<Text, Size>,
  rows: Size,
  past: [PastField],
  options: Options,
) -> Bool {
  any category, _ in categories.shortfalls_against(deciding(past), counts, rows, options).floors {
    not mentions(findings, category)
  }
}

pub spec fn mentions(findings: [Finding], category: Str) -> Bool {
  any finding in findings { category_in(finding) == category }
}

pub spec fn category_in(finding: Finding) -> Text? {
  match finding {
    :vanished_category(found) => some(found.category)
    :odd_category(found) => some(found.category)
    else => none
  }
}

// More than a quarter of a number's values are in groups that each have ten or more values, and
// too little history. A number that isn't grouped has no such groups.
pub spec fn rests_on_young_groups(numbers: Numbers, past: [PastField], options: Options) -> Bool {
  opaque

  in_young_groups = numbers.groups.entry_list()
    .filter(
      entry => awaits_history(entry.key, entry.value.count, numbers.grouped_by, past, options)
    )
    .sum(entry => entry.value.count)
  not numbers.grouped_by.is_empty() and 4 * in_young_groups > (numbers.all?.count else 0)
}

pub spec fn awaits_history(
  group: Group,
  values: Int,
  grouped_by: [Text],
  past: [PastField],
  options: Options,
) -> Bool {
  values >= 10
    and past.count(then => has_group(then.field, grouped_by, group)) < options.min_history
}

spec fn has_group(field: Field, grouped_by: [Text], group: Group) -> Bool {
  field.values is :numbers(numbers)
    and numbers.grouped_by == grouped_by
    and numbers.groups.has(group)
}

// The field has three or more values that are all alike. It has varied before, but too few batches
// had values to say that it usually does.
spec fn may_be_frozen(field: Field, rows: Size, past: [PastField], options: Options) -> Bool {
  field.sole_value is not none
    and rows - field.blanks >= 3
    and past.count(then => then.field.blanks < then.rows) < options.min_history
    and any then in past {
      then.field.blanks < then.rows and then.field.sole_value is none
    }
}

pub spec fn has_a_number(field: Field) -> Bool {
  field.values is :numbers(Numbers { all: some(_), .. })
}

// Rule 9: a batch that isn't empty has under a quarter of the rows of each baseline batch that had
// any, and they all had at least 40.
pub spec fn is_volume_under_floor(rows: Int, past_rows: [Size]) -> Bool {
  opaque

  rows > 0
    and (any then in past_rows { then > 0 })
    and every then in past_rows { then == 0 or (then >= 40 and 4 * rows < then) }
}

// Part of a batch is under its floor if this holds of every earlier batch. The part had at least 40
// rows then, and now has under a quarter of those rows, and under a quarter of that share.
pub spec fn has_collapsed(count: Int, rows: Int, count_then: Int, rows_then: Int) -> Bool {
  count_then >= 40 and 4 * count < count_then and 4 * count * rows_then < count_then * rows
}

pub spec fn are_values_under_floor(values: Int, rows: Int, past: [PastField]) -> Bool {
  opaque

  not past.is_empty() and every then in past {
    has_collapsed(values, rows, then.rows - then.field.blanks, then.rows)
  }
}

pub spec fn is_category_under_floor(
  category: Str,
  counts: Map<Text, Size>,
  rows: Int,
  past: [PastField],
) -> Bool {
  opaque

  not past.is_empty() and every then in past {
    count_then = categories_of(then.field).get(category) else 0
    has_collapsed(counts.get(category) else 0, rows, count_then, then.rows)
  }
}

// Whether the batch's rows, a field's values or a category's rows are under their floor.
pub spec fn has_fallen_under_floor(profile: Profile, baseline: [read Batch]) -> Bool {
  is_volume_under_floor(profile.rows, baseline.map(batch => batch.profile.rows))
    or any name, field in profile.fields {
      is_field_under_floor(field, profile.rows, earlier(name, field, baseline))
    }
}

pub spec fn is_field_under_floor(field: Field, rows: Int, past: [PastField]) -> Bool {
  are_values_under_floor(rows - field.blanks, rows, past)
    or (field.values is :categories(counts) and any category: Text {
      is_category_under_floor(category, counts, rows, deciding(past))
    })
}

// Rule 9: the field lacks a category that every night with values had in 40 rows or more, and
// fewer than half of its nights were blank.
pub spec fn lacks_large_category(counts: Map<Text, Size>, past: [PastField]) -> Bool {
  opaque

  2 * past.count(then => then.field.blanks < then.rows) > past.size
    and any category: Text { lacks(counts, category) and is_large(category, past) }
}

pub spec fn is_large(category: Str, past: [PastField]) -> Bool {
  every then in past {
    if then.field.blanks < then.rows { (categories_of(then.field).get(category) else 0) >= 40 }
  }
}

pub spec fn has_lost_large(name: Str, field: Field, baseline: [read Batch]) -> Bool {
  field.values is :categories(counts)
    and lacks_large_category(counts, earlier(name, field, baseline))
}

// Whether an earlier batch had rows, and the same key as this one.
pub spec fn shares_key(then: Profile, profile: Profile) -> Bool {
  then.rows > 0
    and then.records is some(earlier)
    and profile.records is some(records)
    and earlier.schema.key == records.schema.key
}

pub spec fn has_key_history(profile: Profile, baseline: [read Batch], options: Options) -> Bool {
  baseline.count(then => shares_key(then.profile, profile)) >= options.min_history
}

// Whether this is a column of a key that has too little history. An empty batch needs none.
pub spec fn is_unjudged_in_key(
  name: Str,
  profile: Profile,
  baseline: [read Batch],
  options: Options,
) -> Bool {
  profile.rows > 0
    and profile.records is some(records)
    and records.schema.key.has(name)
    and not has_key_history(profile, baseline, options)
}

// A batch has a repeat, though no baseline batch that had rows and the same key did.
pub spec fn has_first_repeat(profile: Profile, baseline: [read Batch]) -> Bool {
  has_repeat(profile) and every then in baseline {
    not (shares_key(then.profile, profile) and has_repeat(then.profile))
  }
}

// Rule 12: a batch has more than 10 repeats, and their share of it is over four times their share
// of each baseline batch that had rows and the same key.
pub spec fn has_too_many_repeats(profile: Profile, baseline: [read Batch]) -> Bool {
  repeats_in(profile) > 10 and every then in baseline {
    if shares_key(then.profile, profile) {
      has_quadrupled(repeats_in(profile), profile.rows, repeats_in(then.profile), then.profile.rows)
    }
  }
}

pub spec fn has_quadrupled(count: Int, rows: Int, count_then: Int, rows_then: Int) -> Bool {
  count * rows_then > 4 * count_then * rows
}

spec fn repeats_in(profile: Profile) -> Int { profile.records?.repeats.count else 0 }

spec fn has_repeat(profile: Profile) -> Bool {
  profile.records is some(records) and records.repeats.count > 0
}

// Two batches have the same schema, and fingerprints that are alike for this part. proved.stet ties
// that to their rows.
pub spec fn is_copy(part: Part, profile: Profile, other: Profile) -> Bool {
  profile.rows > 0
    and profile.records is some(records)
    and other.records is some(others)
    and records.schema == others.schema
    and match part {
      :whole => are_alike(records.whole, others.whole)
      :group(group) => records.groups.get(group) is some(first)
        and others.groups.get(group) is some(second)
        and are_alike(first, second)
    }
}

// They agree by value. If one has no sum by value, its sum as spelled is either of the other's.
pub spec fn are_alike(first: Fingerprint, second: Fingerprint) -> Bool {
  first.rows == second.rows
    and ((first.value_sum else first.hash_sum) == (second.value_sum else second.hash_sum)
      or (first.hash_sum == second.hash_sum
        and (first.value_sum is none or second.value_sum is none)))
}

// They're equal, or only differ in that an earlier release profiled one of them.
pub spec fn is_same_batch(first: Batch, second: Batch) -> Bool {
  first.id == second.id
    and first.time == second.time
    and first.period == second.period
    and (is_form_of(first.profile, second.profile) or is_form_of(second.profile, first.profile))
}

// `earlier` is `profile`, though it may be without its magnitudes or its sums by value.
pub spec fn is_form_of(earlier: Profile, profile: Profile) -> Bool {
  earlier.rows == profile.rows
    and (earlier.fields == profile.fields or predate_magnitudes(earlier.fields, profile.fields))
    and (earlier.records == profile.records
      or is_without_value_sums(earlier.records, profile.records))
}

// `earlier` has the same fields, and each is without its magnitudes.
pub spec fn predate_magnitudes(earlier: Map<Text, Field>, fields: Map<Text, Field>) -> Bool {
  opaque

  (every name, _ in earlier { fields.has(name) }) and every name, field in fields {
    earlier.get(name) is some(then) and is_without_magnitudes(then, field)
  }
}

// `earlier` is `field` without its magnitudes, and has all the rest.
pub spec fn is_without_magnitudes(earlier: Field, field: Field) -> Bool {
  opaque

  earlier.blanks == field.blanks
    and earlier.commonest == field.commonest
    and earlier.sole_value == field.sole_value
    and match (earlier.values, field.values) {
      (:numbers(then), :numbers(numbers)) => then.grouped_by == numbers.grouped_by
        and then.all == numbers.all.map(each => bare(each))
        and every group: List<Text> {
          then.groups.get(group) == numbers.groups.get(group).map(each => bare(each))
        }
      else => earlier.values == field.values
    }
}

spec fn bare(summary: Summary) -> Summary { Summary { ..summary, magnitudes: none } }

// `earlier` is `later` without its sums by value, and has all the rest.
pub spec fn is_without_value_sums(earlier: Records?, later: Records?) -> Bool {
  match (earlier, later) {
    (some(then), some(records)) => then.schema == records.schema
      and then.repeats == records.repeats
      and then.whole == as_spelled(records.whole)
      and every group: List<Text> {
        then.groups.get(group) == records.groups.get(group).map(each => as_spelled(each))
      }
    (none, none) => true
    else => false
  }
}

spec fn as_spelled(fingerprint: Fingerprint) -> Fingerprint {
  Fingerprint { rows: fingerprint.rows, hash_sum: fingerprint.hash_sum }
}

pub spec fn is_original(part: Part, batch: Batch, other: Batch) -> Bool {
  other.id != batch.id and other.time <= batch.time and is_copy(part, batch.profile, other.profile)
}

pub spec fn has_original(part: Part, batch: Batch, accepted: [read Batch]) -> Bool {
  any other in accepted { is_original(part, batch, other) }
}

// Whether `id` is the latest original, and the last by id of those at its time.
pub spec fn is_latest_original(id: Str, part: Part, batch: Batch, accepted: [read Batch]) -> Bool {
  any named in accepted {
    named.id == id and is_original(part, batch, named) and every other in accepted {
      not (is_original(part, batch, other) and precedes(named, other))
    }
  }
}

// In at least two baseline batches, this part was a copy from a strictly earlier time.
pub spec fn stands_still(
  part: Part,
  profile: Profile,
  baseline: [read Batch],
  accepted: [read Batch],
) -> Bool {
  baseline.count(then => stood_still(part, profile, then, accepted)) >= 2
}

pub spec fn stood_still(part: Part, profile: Profile, then: Batch, accepted: [read Batch]) -> Bool {
  (part is :whole
      or (then.profile.records is some(earlier)
        and profile.records is some(records)
        and earlier.schema.groups == records.schema.groups))
    and any other in accepted {
      other.time < then.time and is_copy(part, then.profile, other.profile)
    }
}

// Rule 10: the part is a copy, and neither it nor a copy of the whole batch is excused.
pub spec fn is_unexcused_copy(
  part: Part,
  batch: Batch,
  baseline: [read Batch],
  accepted: [read Batch],
) -> Bool {
  has_original(part, batch, accepted)
    and not stands_still(part, batch.profile, baseline, accepted)
    and not (has_original(:whole, batch, accepted)
      and stands_still(:whole, batch.profile, baseline, accepted))
}

pub spec fn has_unexcused_copy(
  batch: Batch,
  baseline: [read Batch],
  accepted: [read Batch],
) -> Bool {
  opaque

  any part: Part { is_unexcused_copy(part, batch, baseline, accepted) }
}

// With enough history of its key, a batch has an unexcused copy, the baseline's first repeat or too
// many.
pub spec fn has_arrived_twice(
  batch: Batch,
  baseline: [read Batch],
  accepted: [read Batch],
  options: Options,
) -> Bool {
  has_key_history(batch.profile, baseline, options)
    and batch.profile.rows > 0
    and (has_unexcused_copy(batch, baseline, accepted)
      or has_first_repeat(batch.profile, baseline)
      or has_too_many_repeats(batch.profile, baseline))
}

// A finding of a copy is of one that isn't excused, and names its latest original. It only names a
// group if the whole batch isn't a copy.
pub spec fn is_true_of_copy(
  finding: Finding,
  batch: Batch,
  baseline: [read Batch],
  accepted: [read Batch],
) -> Bool {
  match finding {
    :copied_batch(found) => is_unexcused_copy(:whole, batch, baseline, accepted)
      and is_latest_original(found.original, :whole, batch, accepted)
    :copied_group(found) => is_unexcused_copy(:group(found.group), batch, baseline, accepted)
      and is_latest_original(found.original, :group(found.group), batch, accepted)
      and not has_original(:whole, batch, accepted)
    else => true
  }
}

pub spec fn needs_key(finding: Finding) -> Bool {
  finding is :repeated_keys(_) | :copied_batch(_) | :copied_group(_)
}

pub spec fn original_in(finding: Finding) -> Text? {
  match finding {
    :copied_batch(found) => some(found.original)
    :copied_group(found) => some(found.original)
    else => none
  }
}
