// A group that has the rows that it had in another batch.

import json
import oddbatch { Schema, judge }
import ./feeds { Rows, sentences }
import ./orders {
  accepted, fresh, fresh_in, fresh_week, judged_after, keyed, order_batch, with_orders,
}

// The north rows of one night, and the south rows of another.
fn mixed(north: Int, south: Int) -> Rows { fresh_in("north", north) + fresh_in("south", south) }

test "a copied group is named, with its rows and its original" {
  report = judged_after(fresh_week(), mixed(7, 8))
  expect report.verdict == :unusual
  expect sentences(report) == [`"north" is a copy from b7, with the same 100 rows`]
  expect json.encode(report.findings)
    == `[{"kind":"copied_group","group":["north"],"rows":100,"original":"b7"}]`
}

test "a group with one fresh row isn't a copy" {
  expect judged_after(fresh_week(), with_orders(mixed(7, 8), ["new"])).verdict == :normal
}

test "groups from different batches are each named, in order" {
  expect sentences(judged_after(fresh_week(), mixed(2, 5).reversed())) == [
    `"north" is a copy from b2, with the same 100 rows`,
    `"south" is a copy from b5, with the same 100 rows`,
  ]
}

test "a group isn't a copy from its own batch, a later one or a rejected one" {
  var history = accepted(fresh_week() + [mixed(7, 8)])
  expect judge(history, order_batch(7, fresh(7))).verdict == :normal
  history.reject("b7")
  expect judge(history, order_batch(8, mixed(7, 8))).verdict == :normal
}

test "a group that stands still is excused, and the others aren't" {
  week = fresh_week()[..5] + [mixed(5, 6), mixed(5, 7)]
  expect judged_after(week, mixed(5, 8)).verdict == :normal
  expect sentences(judged_after(week, mixed(each(4, 8), 7)))
    == [`"south" is a copy from b7, with the same 100 rows`]
  expect judged_after(week, mixed(5, 7)).findings is [:copied_batch(_)]
}

test "a group's excuse takes two copies, and one in a wholly copied batch counts" {
  expect judged_after(fresh_week()[..6] + [mixed(6, 7)], mixed(6, 8)).findings is [:copied_group(_)]
  expect judged_after(fresh_week()[..5] + [fresh(5), mixed(5, 7)], mixed(5, 8)).verdict == :normal
}

test "a group under other fields doesn't excuse one that has the same labels" {
  var history = accepted([])
  zoned = Schema { ..keyed, groups: ["zone"] }
  for day in 1..=3 {
    history.accept(order_batch(day, mixed(0, day), zoned, ["order", "zone", "amount"]))
  }

  for day in 4..=9 { history.accept(order_batch(day, fresh(day))) }
  expect judge(history, order_batch(10, mixed(9, 10))).findings is [:copied_group(_)]
}

fn isle(day: Int, rows: Int) -> Rows {
  fresh_in("isle", day, rows).map(row => [row[0], "isle", "20"])
}

test "it takes ten rows for a group to be a copy" {
  for (rows, expected) in [
    (9, List<Text>()),
    (10, [`"isle" is a copy from b7, with the same 10 rows`]),
  ] {
    week = List.filled_by(7, at => fresh(at + 1) + isle(at + 1, rows))
    report = judged_after(week, fresh(8) + isle(7, rows))
    expect sentences(report) == expected and (report.verdict == :normal) == (rows == 9)
  }
}

test "a group is excused with its batch, but not just because other batches were copies" {
  week = [fresh(1) + isle(1, 10)] + [2, 3, 4, 5, 5, 5].map(fresh)
  expect judged_after(week, week[0]).verdict == :normal
  expect sentences(judged_after(week, fresh(8) + isle(1, 10)))
    == [`"isle" is a copy from b1, with the same 10 rows`]
}

test "groups are found in a feed with no numbers, and blank ones are a group" {
  schema = Schema { ..keyed, numbers: [] }
  week = List.filled_by(7, at => fresh(at + 1) + fresh_in("", at + 1))
  rows: Rows = fresh(8) + fresh_in("", 7).map(row => [row[0], " ", "unwatched"])
  expect sentences(judge(accepted(week, schema), order_batch(8, rows, schema)))
    == [`"" is a copy from b7, with the same 100 rows`]
}
