// A key that's in too many rows of one batch.

import json
import oddbatch { Options, Schema, Usual, judge }
import random
import ./feeds { Rows, sentences }
import ./orders {
  accepted, fresh, fresh_in, fresh_week, header, judged_after, keyed, order_batch, with_orders,
}

test "a fresh batch is normal, even with some of its orders blank" {
  rows = with_orders(fresh(8), List.filled(each(0, 10), ""))
  expect judged_after(fresh_week(), rows).verdict == :normal
}

test "repeats are counted, and the three commonest keys are shown" {
  rows = with_orders(fresh(8), ["k4", "k2", "k3", "k1", "k2", "k4", "k1", "k3", "k2"])
  report = judged_after(fresh_week(), rows)
  expect report.verdict == :unusual
  expect sentences(report) == [
    `order has 5 repeats in 200 rows, where 0 is usual: 4 keys recur; "k2" is in 3 rows; `
      + `"k1" is in 2 rows; "k3" is in 2 rows`,
  ]

  expect json.encode(report.findings)
    == `[{"kind":"repeated_keys","columns":["order"],"repeats":5,"rows":200,`
      + `"usual":{"median":0,"low":0,"high":0},"recurring":4,"commonest":[{"key":["k2"],"rows":3},`
      + `{"key":["k1"],"rows":2},{"key":["k3"],"rows":2}]}]`

  expect judged_after(fresh_week(), rows.reversed()) == report
}

// This many orders are in two rows each.
fn paired(day: Int, orders: Int) -> Rows {
  with_orders(fresh(day), List.filled_by(2 * orders, at => "{day} pair {at / 2}"))
}

fn paired_week() -> List<Rows> { List.filled_by(7, at => paired(at + 1, 20)) }

test "where repeats are usual, only too many are a finding" {
  expect judged_after(paired_week(), paired(8, each(0, 21, 22))).verdict == :normal
  orders = each(23, 100)
  expect judged_after(paired_week(), paired(8, orders)).findings is [:repeated_keys(found)]
    and (found.repeats, found.rows, found.recurring) == (orders, 200, orders)
    and found.usual == Usual { median: 20.0, low: 18.0, high: 22.0 }
}

test "repeats are judged as a share of the batch" {
  expect judged_after(paired_week(), paired(8, 20) + paired(9, 20)).findings is [:odd_volume(_)]
}

test "one baseline batch with a repeat is enough for the usual rule" {
  var week = fresh_week()
  week[0] = paired(1, 1)
  expect judged_after(week, paired(8, 10)).verdict == :normal
  expect judged_after(week, paired(8, 11)).findings is [:repeated_keys(_)]
}

// Of 2,000 rows, this many repeat another's order.
fn large_night(day: Int, repeats: Int) -> Rows {
  rows = fresh_in("north", day, 1000) + fresh_in("south", day, 1000)
  with_orders(rows, List.filled_by(2 * repeats, at => "{day} pair {at / 2}"))
}

test "a doubled file has too many repeats, though only some baseline batches had any" {
  history = accepted(List.filled_by(12, day => large_night(day, 60 * (day % 2))))
  expect judge(history, order_batch(13, large_night(13, 240))).verdict == :normal
  for repeats in [241, 1000] {
    expect sentences(judge(history, order_batch(13, large_night(13, repeats)))) is [sentence]
      and sentence.starts_with("order has {repeats} repeats in 2000 rows, where 0 to 240 is usual")
  }
}

test "ten repeats are under the ceiling and eleven aren't, however few the baseline had" {
  history = accepted(List.filled_by(12, day => large_night(day, if day == 0 { 1 } else { 0 })))
  options = Options { threshold: 1000.0, min_change: 0.99 }
  expect judge(history, order_batch(13, large_night(13, 10)), options).verdict == :normal
  expect sentences(judge(history, order_batch(13, large_night(13, 11)), options)) is [sentence]
    and sentence.starts_with("order has 11 repeats in 2000 rows, where 0 to 10 is usual")
}

test "too many repeats are always found, and are never in the usual range" (seed: Int) {
  var rng = random.new(seed)

  // Each night is its count of repeats, and of rows.
  nights = List.filled_by(6, _ => (rng.below(2) * rng.below(9), rng.between(20, 100)))
  history = accepted(List.filled_by(6, day => with_repeats(day, nights[day].0, nights[day].1)))
  rows = rng.between(20, 150)
  var most = 10
  while nights.any(((repeats, all)) => (most + 1) * all <= 4 * repeats * rows) { most += 1 }
  if most + 1 >= rows { return }

  for repeats in [most + 1, rows - 1] {
    tonight = order_batch(7, with_repeats(7, repeats, rows))
    for options in [Options {}, Options { threshold: 1000.0, min_change: 0.99 }] {
      expect judge(history, tonight, options).findings.last() is some(:repeated_keys(found))
        and found.usual.median <= found.usual.high <= F64(most)
        and (options.threshold < 1000.0
          or found.usual.high == F64(most)
          or nights.all(then => then.0 == 0))
    }
  }
}

fn with_repeats(day: Int, repeats: Int, rows: Int) -> Rows {
  with_orders(fresh_in("north", day, rows), List.filled(repeats + 1, "{day} again"))
}

test "a key of two columns is the same key in either order" {
  columns = header + ["line"]
  schema = Schema { ..keyed, key: ["order", "line"] }
  history = accepted(
    fresh_week().map(with_lines),
    Schema { ..keyed, key: each(schema.key, ["line", "order"]) },
    columns,
  )

  var rows = with_lines(with_orders(fresh(8), ["1", "12"]))
  rows[0][3] = "23"
  rows[1][3] = "3"
  expect judge(history, order_batch(8, rows, schema, columns)).verdict == :normal

  rows[1][0] = "1"
  rows[1][3] = "23"
  expect sentences(judge(history, order_batch(8, rows, schema, columns))) == [
    `line/order has 1 repeat in 200 rows, where 0 is usual: 1 key recurs; "23"/"1" is in 2 rows`,
  ]

  expect order_batch(8, fresh(8), schema, header) fails _
}

fn with_lines(rows: Rows) -> Rows { rows.map(row => row + ["1"]) }

test "a key is unjudged until six baseline batches had rows and the same key" {
  var history = accepted(fresh_week()[..5])
  history.accept(order_batch(6, fresh(6), Schema { ..keyed, key: each([], ["order", "region"]) }))
  history.accept(order_batch(7, []))
  report = judge(history, order_batch(9, paired(9, 50)))
  expect (report.verdict, report.findings, report.unjudged) == (:undecided, [], ["order"])

  history.accept(order_batch(8, fresh(8)))
  expect judge(history, order_batch(9, paired(9, 50))).findings is [:repeated_keys(_)]
}

test "a key that's unjudged doesn't hold back other findings, and each column is listed once" {
  schema = Schema { ..keyed, key: ["region", "order"] }
  report = judge(accepted(fresh_week()), order_batch(8, fresh(8) + fresh(9), schema))
  expect report.findings is [:odd_volume(_)] and report.unjudged == ["order", "region"]
  expect judge(accepted([]), order_batch(8, fresh(8), schema)).unjudged
    == ["region", "amount", "order"]
}

test "an empty batch is judged as it is without a key" {
  keyless = Schema { ..keyed, key: [] }
  nights = each(fresh_week(), fresh_week() + [[]], List.filled(7, Rows()), List<Rows>())
  expect judge(accepted(nights, each(keyed, keyless)), order_batch(9, []))
    == judge(accepted(nights, keyless), order_batch(9, [], keyless))
}
