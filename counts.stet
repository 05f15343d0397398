// The checks that compare counts of rows.

import ./finding { FrozenField, OddBlanks, OddVolume }
import ./floors
import ./profile { Field, PastField }
import ./rules
import ./usual { Options, Share, Usual, median, telling_rows, usual_count, usual_share }

pub fn check_volume(rows: Size, past_rows: [Size], options: Options) -> OddVolume? {
  claim if result is some(found) { found.rows == rows }
  claim if rules.is_volume_under_floor(rows, past_rows) { result is not none }

  var expected = usual_count(past_rows.map(count => F64(count)), options)

  // However small or erratic a feed is, its first empty batch is a surprise.
  if not past_rows.has(0) { expected.low = max(expected.low, 1.0) }
  if expected.excludes(F64(rows)) { return OddVolume { rows, usual: expected } }

  floor = floors.of_volume(past_rows)
  if rows == 0 or rows >= floor { return none }

  // A floor is only above the median if most batches were empty, and then that's what is usual.
  if F64(floor) <= expected.median { expected.low = F64(floor) } else { expected.high = 0.0 }
  OddVolume { rows, usual: expected }
}

pub fn check_blanks(
  field: Str,
  blanks: Size,
  rows: Size,
  past: [PastField],
  options: Options,
) -> OddBlanks? {
  claim if result is some(found) {
    found.field == field and found.blanks == blanks and found.rows == rows
  }

  claim if blanks <= rows and rules.are_values_under_floor(rows - blanks, rows, past) {
    result is not none
  }

  var expected = usual_blanks(rows, past, options)
  if should_have_values(F64(rows) - expected.median, past) {
    expected.high = min(expected.high, F64(rows) - 1.0)
  }

  if expected.excludes(F64(blanks)) { return OddBlanks { field, blanks, rows, usual: expected } }

  most_blanks = rows - floors.of_part(filled_shares(past), rows)
  if blanks <= most_blanks { return none }

  // In a batch of a few rows, the median can be a fraction of a row above that.
  expected.high = max(F64(most_blanks), expected.median)
  OddBlanks { field, blanks, rows, usual: expected }
}

fn filled_shares(past: [PastField]) -> List<Share> {
  past.map(then => Share { count: then.filled(), rows: then.rows })
}

// This goes by whichever are rarer, the blanks or the values, since a change shows most in those.
fn usual_blanks(rows: Size, past: [PastField], options: Options) -> Usual {
  total = F64(rows)
  if median(past.map(then => F64(then.field.blanks) / F64(then.rows))) > 0.5 {
    filled = usual_share(filled_shares(past), rows, options)
    return Usual {
      median: total - filled.median,
      low: total - filled.high,
      high: total - filled.low,
    }
  }

  shares = past.map(then => Share { count: then.field.blanks, rows: then.rows })
  usual_share(shares, rows, options)
}

// Whether it would be a surprise to lose the whole of a field, however erratic its blanks are. For
// one that's never blank, it is however small the batch is.
fn should_have_values(typical_values: F64, past: [PastField]) -> Bool {
  past.all(then => then.field.blanks == 0)
    or (typical_values >= telling_rows and past.all(then => then.had_values()))
}

pub fn check_frozen(
  name: Str,
  field: Field,
  rows: Size,
  past: [PastField],
  options: Options,
) -> FrozenField? {
  claim if result is some(found) {
    found.field == name and field.sole_value == found.value and found.count == rows - field.blanks
  }

  value = try field.sole_value
  count = rows - field.blanks
  if should_vary(count, past, options) { FrozenField { field: name, value, count } } else { none }
}

// Whether a field looks frozen, but too few batches had values to say that it usually varies. A
// value or two, or a flag that has never varied, shouldn't hold back a field that's seldom filled.
pub fn may_be_frozen(field: Field, rows: Size, past: [PastField], options: Options) -> Bool {
  field.sole_value is not none
    and rows - field.blanks >= 3
    and past.count(then => then.had_values()) < options.min_history
    and past.any(then => then.had_values() and then.field.sole_value is none)
}

// Whether it would be a surprise for this many values to be all alike.
fn should_vary(count: Size, past: [PastField], options: Options) -> Bool {
  // Each share is of the values that differed from their batch's commonest.
  var shares = List<Share>()
  for then in past {
    if then.had_values() {
      shares.push(Share { count: then.filled() - then.field.commonest, rows: then.filled() })
    }
  }

  if shares.size < options.min_history { return false }
  differing = usual_share(shares, count, options)
  always_varied = shares.all(share => share.count > 0)

  // In a field that has never repeated a value, even three alike are a surprise.
  never_repeated = always_varied and past.all(then => then.field.commonest <= 1)
  differing.excludes(0.0)
    or (always_varied and differing.median >= telling_rows)
    or (never_repeated and count >= 3)
}
