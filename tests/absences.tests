// A small store may have no orders tonight, though it usually has a dozen rows.

import oddbatch { Profile, Schema }
import random
import ./feeds { column, judged }
import ./noisy { orders }

// Counts the nights after the first twelve that aren't normal.
fn count_alarms(nights: [Profile], window: Int) -> Int {
  var alarms = 0
  for day in 12..nights.size {
    if judged(nights[day], nights[day - window..day]).verdict != :normal { alarms += 1 }
  }

  alarms
}

test "at most 3% of nights raise an alarm where orders have several lines" {
  set_time_limit(120s)
  var rng = random.new(1)
  lines = each((3, 3), (1, 5))
  nights = List.filled_by(2012, _ => orders(edit rng, 200, stores: 50, lines: lines))
  expect count_alarms(nights, window: each(6, 12)) <= 60
}

test "stores that often go missing by chance seldom vanish, however many rows an order has" {
  set_time_limit(120s)
  var rng = random.new(1)
  (count, orders_each, lines) = (each(50, 150), each(1, 2, 3), each((2, 2), (5, 5), (1, 12)))
  nights = List.filled_by(212, _ => orders(edit rng, count * orders_each, count, lines))
  for window in [6, 12] {
    var alarms = 0
    for day in 12..nights.size {
      report = judged(nights[day], nights[day - window..day])
      if report.findings.any(finding => finding is :vanished_category(_)) { alarms += 1 }
    }

    expect alarms <= 6
  }
}

test "a night whose orders are all at half of the stores is still unusual" {
  var rng = random.new(each(0..20))
  lines = each((3, 3), (1, 5))
  past = List.filled_by(each(6, 12), _ => orders(edit rng, 200, stores: 50, lines: lines))
  expect judged(orders(edit rng, 200, stores: 25, lines: lines), past).verdict == :unusual
}

// Each of 50 stores has this many rows, unless it's shut.
fn stores(rows: Int, shut: [Int] = []) -> List<(Text, Int)> {
  List.filled_by(50, at => ("s{at}", if shut.has(at) { 0 } else { rows }))
}

fn night(counts: [(Text, Int)]) -> Profile { column(Schema { groups: ["store"] }, "store", counts) }

fn by_turns(day: Int) -> Int { 9 + 3 * (day % 3) }

test "a store has still vanished if none like it was ever missing" {
  past = List.filled_by(12, day => night(stores(by_turns(day))))
  expect judged(night(stores(12, shut: [7])), past).findings is [:vanished_category(found)]
    and found.category == "s7"
}
