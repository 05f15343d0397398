// What can be unusual about a batch. Each Size is an exact count of the batch's rows.

import json { Json }
import ./causes
import ./profile { Group, Numbers, Profile, RecurringKey }
import ./usual { Usual }

pub type Finding =
  | odd_volume(OddVolume)
  | odd_blanks(OddBlanks)
  | vanished_category(VanishedCategory)
  | odd_category(OddCategory)
  | frozen_field(FrozenField)
  | shifted_values(Shift)
  | odd_range(OddRange)
  | repeated_keys(RepeatedKeys)
  | copied_batch(CopiedBatch)
  | copied_group(CopiedGroup)

pub Finding is Json { tag = :member("kind") }

pub data OddVolume { rows: Size, usual: Usual }

// `usual` is for a batch of this one's size.
pub data OddBlanks { field: Text, blanks: Size, rows: Size, usual: Usual }

// No row has this category, though `seen_in` of the baseline's batches did.
pub data VanishedCategory {
  field: Text,
  category: Text,
  seen_in: Size,
  batches: Size,
  median_rows: F64,
}

// A category, which may be a new one, has too many rows or too few for a batch of this size.
pub data OddCategory { field: Text, category: Text, count: Size, rows: Size, usual: Usual }

// A field that usually varies has this value in `count` rows, and is blank in any others.
pub data FrozenField { field: Text, value: Text, count: Size }

// A field's `count` values have shifted in their mean or their typical size, overall or within
// groups.
pub data Shift {
  field: Text,
  count: Size,
  mean: F64,
  usual: Usual,
  cause: Cause,
  // These three add up to `mean - usual.median`, apart from rounding. The first is due to values
  // within groups, the second to the mix of groups, and the third to groups with too little
  // history.
  within: F64,
  mix: F64,
  unexplained: F64,
  // The groups that have shifted enough to be a surprise by themselves.
  groups: List<GroupShift>,
  // This is only there if the typical size shows a shift that the mean doesn't. So is a group's.
  rescaling: Rescaling? = none,
}

pub data GroupShift {
  group: Group,
  count: Size,
  mean: F64,
  usual: Usual,
  rescaling: Rescaling? = none,
}

// A change of typical size. Ignoring zeros and signs, the middle half of the values run from `low`
// to `high`. In each baseline batch, they were between `usual_low` and `usual_high`.
pub data Rescaling { low: F64, high: F64, usual_low: F64, usual_high: F64 }

pub table Cause | explanation: Str {
  within_groups | "its values shifted within groups"
  mix           | "it only appears to have shifted, because the mix of groups changed"
  both          | "its values shifted within groups, and the mix of groups changed too"
  unknown       | "it shifted, and it isn't clear why"
}

// A field's values run from `low` to `high`, and weren't expected outside `floor` to `ceiling`.
pub data OddRange { field: Text, low: F64, high: F64, floor: F64, ceiling: F64 }

// `repeats` is the rows that have a key, less the distinct keys. `usual` is for a batch of this
// size.
pub data RepeatedKeys {
  // The key's columns, in the order in which each key's cells are given.
  columns: List<Text>,
  repeats: Size,
  rows: Size,
  usual: Usual,
  // How many keys are in more than one row.
  recurring: Size,
  // Up to three of those, with most rows first and then in text order.
  commonest: List<RecurringKey>,
}

// The batch's rows are those of the accepted batch whose id is `original`.
pub data CopiedBatch { rows: Size, original: Text }

// A group's rows are those that it had in `original`, though the whole batch isn't a copy.
pub data CopiedGroup { group: Group, rows: Size, original: Text }

// Whether a finding's counts are the profile's own.
pub spec fn Finding.is_exact(self, profile: Profile) -> Bool {
  match self {
    :odd_volume(found) => found.rows == profile.rows
    :odd_blanks(found) =>
      found.rows == profile.rows and profile.fields.get(found.field)?.blanks == found.blanks
    :vanished_category(VanishedCategory { field, .. }) | :odd_category(OddCategory { field, .. }) =>
      profile.fields.get(field) is some(named)
        and named.values is :categories(counts)
        and @counts_category(field, counts, profile.rows)
    :frozen_field(found) => profile.fields.get(found.field) is some(named)
      and named.sole_value == found.value
      and found.count == profile.rows - named.blanks
    :shifted_values(shift) => profile.fields.get(shift.field) is some(named)
      and named.values is :numbers(numbers)
      and shift.counts(numbers)
    :odd_range(found) => profile.fields.get(found.field) is some(named)
      and named.values is :numbers(Numbers { all: some(all), .. })
      and found.low == all.low
      and found.high == all.high
    :repeated_keys(found) => profile.records is some(records)
      and found.columns == records.schema.key
      and found.rows == profile.rows
      and found.repeats == records.repeats.count
      and found.recurring == records.repeats.recurring
      and found.commonest == records.repeats.commonest
    :copied_batch(found) => found.rows == profile.rows
    :copied_group(found) =>
      profile.records is some(records) and records.groups.get(found.group)?.rows == found.rows
  }
}

// If a shift is called only apparent, the parts that are or may be within groups come to at most a
// quarter of the mix's. One that names a group is always put down to its values.
internal spec fn Shift.is_fair(self) -> Bool {
  (@cause != :mix or @within.abs() + @unexplained.abs() <= @mix.abs() / 4.0)
    and (@groups.is_empty() or @cause is :within_groups | :both)
}

internal spec fn Shift.counts(self, numbers: Numbers) -> Bool {
  numbers.all?.count == @count
    and every shift in @groups { numbers.groups.get(shift.group)?.count == shift.count }
}

internal spec fn Finding.counts_category(
  self,
  field: Str,
  counts: Map<Text, Size>,
  rows: Size,
) -> Bool {
  match self {
    :vanished_category(found) => found.field == field and (counts.get(found.category) else 0) == 0
    :odd_category(found) =>
      found.field == field and counts.get(found.category) == found.count and found.rows == rows
    else => false
  }
}

pub Finding is Shown {
  fn text(self) -> Text {
    match self {
      :odd_volume(found) => "the batch has {rows_text(found.rows)}, {usual_rows_text(found.usual)}"
      :odd_blanks(found) => "{found.field} is blank in {found.blanks} of {rows_text(found.rows)}, "
        + usual_rows_text(found.usual)
      :vanished_category(found) =>
        "{found.field} {json.quote(found.category)} has vanished: it was in {found.seen_in} of "
          + "{found.batches} earlier batches, typically in {found.median_rows} of their rows"
      :odd_category(found) => "{found.field} is {json.quote(found.category)} in {found.count} of {rows_text(found.rows)}, "
        + usual_rows_text(found.usual)
      :frozen_field(found) => "{found.field} is frozen at {json.quote(found.value)}, in all "
        + "{rows_text(found.count)} that have a value"
      :shifted_values(shift) => shift_text(shift)
      :odd_range(found) => "{found.field} runs from {found.low} to {found.high}, "
        + bounds_text(found.floor, found.ceiling)
      :repeated_keys(found) => repeats_text(found)
      :copied_batch(found) =>
        "the batch is a copy of {found.original}, with the same {rows_text(found.rows)}"
      :copied_group(found) => "{cells_text(found.group)} is a copy from {found.original}, "
        + "with the same {rows_text(found.rows)}"
    }
  }
}

fn rows_text(count: Size) -> Text {
  if count == 1 { "1 row" } else { "{count} rows" }
}

fn usual_rows_text(usual: Usual) -> Text {
  "where {usual.low.ceil()} to {usual.high.floor()} is usual"
}

fn cells_text(cells: [Text]) -> Text { cells.map(cell => json.quote(cell)).join("/") }

fn repeats_text(found: RepeatedKeys) -> Text {
  repeats: Text = if found.repeats == 1 { "1 repeat" } else { "{found.repeats} repeats" }
  usual: Text = if found.usual.high == 0.0 {
    "where 0 is usual"
  } else {
    usual_rows_text(found.usual)
  }

  recurring: Text = if found.recurring == 1 {
    "1 key recurs"
  } else {
    "{found.recurring} keys recur"
  }

  var text =
    "{found.columns.join("/")} has {repeats} in {rows_text(found.rows)}, {usual}: {recurring}"
  for each in found.commonest {
    text.add("; {cells_text(each.key)} is in {rows_text(each.rows)}")
  }

  text
}

fn shift_text(shift: Shift) -> Text {
  overall = change_text(shift.mean, shift.count, shift.usual, shift.rescaling)
  var text = "{shift.field} {overall}: {causes.explanation_of(shift)}"
  for each in shift.groups {
    change = change_text(each.mean, each.count, each.usual, each.rescaling)
    text.add("; {cells_text(each.group)} {change}")
  }

  text
}

fn change_text(mean: F64, count: Size, usual: Usual, rescaling: Rescaling?) -> Text {
  if rescaling is some(found) {
    "has a typical size of {sizes_text(found.low, found.high)} in {rows_text(count)}, "
      + "where {sizes_text(found.usual_low, found.usual_high)} is usual"
  } else {
    "averages {rounded(mean, usual.high - usual.low)} in {rows_text(count)}, "
      + bounds_text(usual.low, usual.high)
  }
}

fn sizes_text(low: F64, high: F64) -> Text {
  (least, most) = (rounded(low, low), rounded(high, high))
  if least == most { least } else { "{least} to {most}" }
}

fn bounds_text(low: F64, high: F64) -> Text {
  "where {rounded(low, high - low)} to {rounded(high, high - low)} is usual"
}

// Shows as many decimal places as give `width` three digits, or all of them if it's tiny.
fn rounded(number: F64, width: F64) -> Text {
  if width < 1e-9 or width >= 1e15 { return "{number}" }
  places = (2.0 - width.log10().floor()).to_int() else panic("a width has a small exponent")
  "{number.round_to(max(places, 0))}"
}
