// A small store may have no orders tonight, though it usually has a dozen rows.

import random
import ./feeds { count_alarms, judged, nightly_reports, vanished }
import ./noisy { orders }
import ./stores { by_turns, fifty_stores, store_rows, with_closures }

test "at most 3% of nights raise an alarm where orders have several lines" {
  set_time_limit(120s)
  var rng = random.new(1)
  lines = each((3, 3), (1, 5))
  nights = List.filled_by(2012, _ => orders(edit rng, 200, stores: 50, lines: lines))
  expect count_alarms(nights, window: each(6, 12)) <= 60
}

test "stores that often go missing by chance seldom vanish, however many rows an order has" {
  set_time_limit(120s)
  var rng = random.new(1)
  (count, orders_each, lines) = (each(50, 150), each(1, 2, 3), each((2, 2), (5, 5), (1, 12)))
  nights = List.filled_by(212, _ => orders(edit rng, count * orders_each, count, lines))
  for window in [6, 12] {
    expect nightly_reports(nights, window).count(report => not vanished(report).is_empty()) <= 6
  }
}

test "a night whose orders are all at half of the stores is still unusual" {
  var rng = random.new(each(0..20))
  lines = each((3, 3), (1, 5))
  past = List.filled_by(each(6, 12), _ => orders(edit rng, 200, stores: 50, lines: lines))
  expect judged(orders(edit rng, 200, stores: 25, lines: lines), past).verdict == :unusual
}

test "a store has still vanished if none like it was ever missing" {
  past = List.filled_by(12, day => store_rows(fifty_stores(by_turns(day))))
  expect judged(store_rows(fifty_stores(12, shut: [7])), past).findings
      is [:vanished_category(found)]
    and found.category == "s7"
}

test "an absence is chance once others like it went missing on a quarter of the nights" {
  (nights, enough) = each((6, 1), (7, 1), (8, 2), (12, 3))
  tonight = store_rows(fifty_stores(12, shut: [20]))
  expect judged(tonight, with_closures(enough, nights)).verdict == :normal
  expect vanished(judged(tonight, with_closures(enough - 1, nights))) == ["s20"]
}

test "it isn't chance if far more are missing than ever were" {
  expect judged(store_rows(fifty_stores(12, shut: [20, 21, 22])), with_closures(3)).verdict
    == :normal
  expect vanished(
    judged(store_rows(fifty_stores(12, shut: [20, 21, 22, 23])), with_closures(3))
  ).size == 4
}

test "only categories of about its size count" {
  (rows, is_chance) = each((6, false), (7, true), (23, true), (24, false))
  past = List.filled_by(
    12,
    day => store_rows(
      fifty_stores(by_turns(day)) + [("kiosk", if day % 4 == 1 { 0 } else { rows })]
    ),
  )
  expect vanished(judged(store_rows(fifty_stores(12, shut: [20]) + [("kiosk", rows)]), past))
      .is_empty()
    == is_chance
}

test "a small store's chance absence doesn't excuse a hub's" {
  past = List.filled_by(12, day => {
    store_rows(fifty_stores(by_turns(day), [day].filter(at => 1 <= at <= 3)) + [("hub", 100)])
  })

  open = fifty_stores(12, shut: [20])
  expect judged(store_rows(open + [("hub", 100)]), past).verdict == :normal
  expect judged(store_rows(open), past).findings is [:vanished_category(found)]
    and found.category == "hub"
}

test "a store that opens late or closes for good doesn't often go missing" {
  (first, last) = each((0, 3), (8, 11))
  past = List.filled_by(
    12,
    day => store_rows(fifty_stores(by_turns(day), [0].filter(_ => first <= day <= last))),
  )
  expect vanished(judged(store_rows(fifty_stores(12, shut: [20])), past)) == ["s20"]
}

test "stores that were once lost together don't excuse each other" {
  (whole, short) = (store_rows(fifty_stores(100)), store_rows(fifty_stores(100, shut: [1, 2])))
  expect vanished(judged(short, [whole, short, whole, whole, whole, whole])) == ["s1", "s2"]
}

test "a floor outranks chance" {
  expect vanished(judged(store_rows(fifty_stores(60, shut: [20])), with_closures(11, scale: 5)))
    == ["s20"]
}

test "so does the loss of many" {
  flaky = List.filled_by(30, at => at)
  past = List.filled_by(12, day => store_rows(fifty_stores(12, flaky.filter(_ => day % 4 == 1))))
  expect vanished(judged(store_rows(fifty_stores(12, shut: [40, 41, 42, 43])), past)).is_empty()
  expect vanished(judged(store_rows(fifty_stores(12, shut: [40, 41, 42, 43, 44])), past)).size == 5
}
