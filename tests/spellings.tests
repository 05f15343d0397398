// A copy whose numbers are spelled another way.

import oddbatch { Schema, judge }
import ./feeds { Rows, sentences }
import ./orders {
  accepted, copy_of, header, judged_after, keyed, order_batch, padded, with_amounts, with_orders,
}

// The rows of b1 to b7.
fn padded_week() -> List<Rows> { List.filled_by(7, at => padded(at + 1)) }

fn trimmed(day: Int) -> Rows { with_amounts(padded(day), "19.5", "21") }

// The first row is in the north, and its amount was 19.50.
fn with_first_amount(take rows: Rows, amount: Str) -> Rows {
  var changed = rows
  changed[0][2] = amount
  changed
}

fn copy_from_b7(region: Str) -> List<Text> {
  ["\"{region}\" is a copy from b7, with the same 100 rows"]
}

test "a batch is a copy however its numbers are spelled" {
  rows = each(
    trimmed(3),
    with_amounts(padded(3), "1.95e1", " +021 "),
    with_first_amount(padded(3), "19.5"),
  )
  expect sentences(judged_after(padded_week(), rows)) == copy_of("b3")
  expect judged_after(padded_week(), trimmed(8)).verdict == :normal
}

test "a group is a copy however its numbers are spelled, but not if one is slightly off" {
  rows = trimmed(7)[..100] + padded(8)[100..]
  expect sentences(judged_after(padded_week(), rows)) == copy_from_b7("north")
  expect judged_after(padded_week(), with_first_amount(rows, "19.51")).verdict == :normal
}

test "the latest original is named, though an earlier one is spelled the same" {
  expect sentences(judged_after(padded_week()[..6] + [trimmed(6)], padded(6))) == copy_of("b7")
}

test "a feed or a group stands still however its numbers are spelled" {
  again: List<Rows> = [trimmed(5), with_amounts(padded(5), "19.500", "21.0")]
  expect judged_after(padded_week()[..5] + again, padded(5)).verdict == :normal

  north_again: List<Rows> = [again[0][..100] + padded(6)[100..], again[1][..100] + padded(7)[100..]]
  expect judged_after(padded_week()[..5] + north_again, padded(5)[..100] + padded(8)[100..]).verdict
    == :normal
}

test "zero is the same with either sign, and isn't a blank" {
  week = padded_week().map(rows => with_first_amount(rows, "0"))
  expect sentences(judged_after(week, with_first_amount(padded(7), "-0.0"))) == copy_of("b7")
  expect sentences(judged_after(week, with_first_amount(padded(7), ""))) == copy_from_b7("south")
}

test "a blank number is like any other blank" {
  week = padded_week().map(rows => with_first_amount(rows, ""))
  expect sentences(judged_after(week, with_first_amount(trimmed(7), " \u{a0}"))) == copy_of("b7")
}

test "order 007 isn't order 7" {
  week = padded_week()[..6] + [with_orders(padded(7), ["007"])]
  expect sentences(judged_after(week, with_orders(padded(7), ["7"]))) == copy_from_b7("south")
  expect judged_after(week, with_orders(padded(8), ["08", "8"])).verdict == :normal
}

test "a number that's in the key is compared as it's spelled" {
  schema = Schema { ..keyed, key: ["order", "amount"] }
  history = accepted(padded_week(), schema)
  expect judge(history, order_batch(8, trimmed(7), schema)).verdict == :normal
  expect sentences(judge(history, order_batch(8, padded(7), schema))) == copy_of("b7")
}

fn with_codes(rows: Rows, first: Text, second: Text) -> Rows {
  rows.map(row => row + [if row[2] == "19.50" { first } else { second }])
}

test "a text is compared as it's spelled" {
  (schema, columns) = (Schema { ..keyed, texts: ["code"] }, header + ["code"])
  history = accepted(padded_week().map(rows => with_codes(rows, "1.0", "2.0")), schema, columns)
  expect judge(history, order_batch(8, with_codes(padded(7), "1", "2"), schema, columns)).verdict
    == :normal
}

// Whether a batch of one row is a copy of another, whose last cell is spelled as `earlier`.
fn is_copy(cell: Text, earlier: Text, schema: Schema = keyed) -> Bool {
  history = accepted(List.filled_by(6, at => [["{at}", "north", earlier]]), schema)
  judge(history, order_batch(7, [["5", "north", cell]], schema)).findings
    .any(found => found is :copied_batch(_))
}

test "groups and categories are compared as they're spelled" {
  schema = each(
    Schema { groups: ["amount"], key: ["order"] },
    Schema { categories: ["amount"], key: ["order"] },
  )
  expect is_copy("19.0", "19.0", schema) and not is_copy("19", "19.0", schema)
}

expect is_copy(each("19", "19.00", "+19", "019", "1.9e1", " 19\t"), each("19", " 1900E-2 "))
expect not is_copy("-19", "19")

test "numbers are compared to the precision that they're read with" {
  expect is_copy("9007199254740993", "9007199254740992") and is_copy("-1e-400", "0")
  expect not is_copy("0.30000000000000004", "0.3") and not is_copy("5e-324", "0")
}

test "any number is a copy of itself respelled, and not of the next one" (bits: u64) {
  (number, next) = (F64.from_bits(bits), F64.from_bits(bits ^ 1))

  // A profiler refuses these.
  if not (max(number.abs(), next.abs()) <= 1e100) or number.is_nan() { return }
  expect is_copy(" {number} ", "{number}") and not is_copy(" {next} ", "{number}")
}
