// Amounts that arrive in the wrong unit, though their mean is too erratic or too near 0 to show it.

import json
import oddbatch { Cause, Options, Profile, Schema, profile_of }
import random
import ./amounts { Runs, both_at, from_runs, grouped, named, with_a_rise }
import ./feeds { Rows, judged, sentences, shift_in }
import ./noisy { wander }

const ungrouped = Schema { numbers: ["amount"] }

test "amounts are a hundredth of prices that have risen" {
  rising = List.filled_by(12, day => from_runs(both_at(F64(38 + 2 * day), F64(40 + 2 * day))))
  (past, tonight) = each((with_a_rise(), both_at(0.25, 0.27)), (rising, both_at(0.62, 0.64)))
  report = judged(from_runs(tonight), past)
  expect shift_in(report)?.cause == Cause.within_groups and named(report) == ["north", "south"]
}

test "the prices from before the rise and after it are both normal" {
  tonight = each(both_at(19.0, 21.0), both_at(25.0, 27.0))
  expect judged(from_runs(tonight), with_a_rise()).verdict == :normal
}

// Ten credits and ten debits of each amount from 1 to 100 units.
fn ledger(region: Text, unit: F64) -> Runs {
  List.filled_by(200, at => (region, F64(at / 2 + 1) * [unit, -unit][at % 2], 10))
}

test "a ledger's amounts are a hundredth, and still cancel" {
  schema = each(grouped, ungrouped)
  report = judged(
    from_runs(ledger("all", 0.01), schema),
    List.filled(12, from_runs(ledger("all", 1.0), schema)),
  )
  expect shift_in(report)?.field == "amount"
}

fn skewed(edit rng: random.Rng, region: Text, around: F64, count: Int) -> Runs {
  List.filled_by(count, _ => (region, around * wander(edit rng, 1.2), 1))
}

test "sixty skewed amounts are a hundredth" {
  var rng = random.new(1), found = 0
  for _ in 0..100 {
    past = List.filled_by(12, _ => from_runs(skewed(edit rng, "all", 20.0, 60)))
    if judged(from_runs(skewed(edit rng, "all", 0.2, 60)), past).verdict == :unusual { found += 1 }
  }

  expect found >= 90
}

// One row in ten is 20 times as dear as the rest.
fn country(name: Text, price: F64, rows: Int) -> Runs {
  [(name, price, rows / 10 * 9), (name, 20.0 * price, rows / 10)]
}

fn two_currencies() -> List<Profile> {
  List.filled(12, from_runs(country("US", 10.0, 100) + country("JP", 1500.0, 1000)))
}

test "one group's skewed amounts are in cents, beside a larger currency" {
  tonight = from_runs(country("US", 1000.0, 100) + country("JP", 1500.0, 1000))
  expect named(judged(tonight, two_currencies())) == ["US"]
}

test "a move from one currency to the other is a change of mix" {
  report =
    judged(from_runs(country("US", 10.0, 1090) + country("JP", 1500.0, 10)), two_currencies())
  expect report.findings.filter(finding => finding is not :odd_category(_))
      is [:shifted_values(shift)]
    and shift.cause == :mix
}

test "wild rows don't hide that all of the others are in cents, and aren't a shift themselves" {
  usual = both_at(19.0, 21.0)
  past = List.filled(11, from_runs(usual)) + [from_runs(usual + [("north", 999_999.0, 1)])]
  wild: Runs = [("north", 999_999.0, 1), ("south", 999_999.0, 1)]
  expect judged(from_runs(usual + wild), past).verdict == :normal
  expect named(judged(from_runs(both_at(1900.0, 2100.0) + wild), past)) == ["north", "south"]
}

type Amounts = tight | skewed | canceling | mostly_zero | two_prices

fn Amounts.draw(self, edit rng: random.Rng) -> F64 {
  match self {
    :tight => wander(edit rng, 0.05)
    :skewed => wander(edit rng, 1.2)
    :canceling => rng.normal()
    :mostly_zero => if rng.chance(0.7) { 0.0 } else { -wander(edit rng, 0.5) }
    :two_prices => if rng.chance(0.05) { 20.0 } else { 1.0 }
  }
}

// Region "0" has the first price and count of rows, and so on. Prices wander by 20% a night, and
// half of the nights have a wild row.
fn drawn(edit rng: random.Rng, amounts: Amounts, regions: [(F64, Int)]) -> Profile {
  level = wander(edit rng, 0.2)
  var runs: Runs = [("0", 999_999.0, rng.below(2))]
  for at, (price, rows) in regions {
    for _ in 0..rows {
      runs.push(("{at}", price * level * amounts.draw(edit rng), 1))
    }
  }

  from_runs(runs)
}

test "just the groups whose unit has changed are named, whatever their amounts are like" {
  var rng = random.new(each(0..10))
  amounts = each(Amounts.all)
  past = List.filled_by(12, _ => drawn(edit rng, amounts, [(20.0, 100), (3000.0, 300)]))
  for unit in [0.001, 0.01, 100.0] {
    one = drawn(edit rng, amounts, [(20.0 * unit, 100), (3000.0, 300)])
    both = drawn(edit rng, amounts, [(20.0 * unit, 100), (3000.0 * unit, 300)])
    expect named(judged(one, past)) == ["0"] and named(judged(both, past)) == ["0", "1"]
  }
}

test "where every group is small, a change of unit is put down to the values, and one of mix isn't" {
  var rng = random.new(each(0..10))
  amounts = each(Amounts.all)
  usual = List.filled(30, (20.0, 2)) + List.filled(60, (3000.0, 8))
  past = List.filled_by(12, _ => drawn(edit rng, amounts, usual))
  for unit in [0.01, 100.0] {
    tonight = drawn(edit rng, amounts, usual.map(((price, rows)) => (price * unit, rows)))
    expect shift_in(judged(tonight, past))?.cause is some(:within_groups | :both)
  }

  remixed = drawn(edit rng, amounts, List.filled(30, (20.0, 8)))
  expect shift_in(judged(remixed, past))?.cause is none | some(:mix)
}

test "the sentence gives typical sizes where the mean doesn't show the change" {
  expect sentences(
    judged(from_runs(ledger("all", 0.01)), List.filled(12, from_runs(ledger("all", 1.0))))
  )
    == [
      "amount has a typical size of 0.25 to 0.76 in 2000 rows, where 25 to 76 is usual: its values shifted within groups; "
        + `"all" has a typical size of 0.25 to 0.76 in 2000 rows, where 25 to 76 is usual`,
    ]

  tonight = from_runs(country("US", 1000.0, 100) + country("JP", 1500.0, 1000))
  expect sentences(judged(tonight, two_currencies())) is [sentence]
    and sentence.ends_with(`; "US" has a typical size of 1000 in 100 rows, where 10 is usual`)
}

test "without groups or a history of them, there's no saying why the typical size changed" {
  past = List.filled(12, from_runs(ledger("all", 1.0), ungrouped))
  report = judged(from_runs(ledger("all", 0.01), each(ungrouped, grouped)), past)
  expect shift_in(report)?.cause == Cause.unknown
  expect sentences(report)[0].ends_with("there's too little history of its groups to say why")
}

test "a ledger that moves to its other currency hasn't shifted" {
  (dollars, yen) = (ledger("US", 1.0), ledger("JP", 150.0))
  past = List.filled(12, from_runs(dollars + yen + yen + yen + yen + yen))
  expect shift_in(judged(from_runs(dollars), past)) is none
}

// With these options a mean is never a surprise.
fn is_rescaled(tonight: Runs, past: [Profile]) -> Bool {
  shift_in(judged(from_runs(tonight), past, Options { threshold: 1e9 })) is not none
}

fn halves(low: F64, high: F64) -> Runs { [("all", low, 5), ("all", high, 5)] }

test "both ends of the middle half have to move more than tenfold, and leave no overlap" {
  (usual, moved, is_found) = each(
    (halves(1.0, 2.0), halves(11.0, 21.0), true),
    (halves(1.0, 2.0), halves(10.0, 21.0), false),
    (halves(1.0, 2.0), halves(11.0, 20.0), false),
    (halves(1.0, 99.0), halves(100.0, 9900.0), true),
    (halves(1.0, 100.0), halves(100.0, 10_000.0), false),
  )

  expect is_rescaled(moved, List.filled(6, from_runs(usual))) == is_found
  expect is_rescaled(usual, List.filled(6, from_runs(moved))) == is_found
  expect not is_rescaled(moved, List.filled(11, from_runs(usual)) + [from_runs(moved)])
}

test "it takes ten values that aren't 0, and six batches that had any" {
  (values, batches) = (each(9, 10), each(5, 6))
  zeros: Runs = [("all", 0.0, 100)]
  past = List.filled(batches, from_runs(zeros + [("all", 1.0, 1)])) + [from_runs(zeros)]
  expect is_rescaled(zeros + [("all", 100.0, values)], past) == (values == 10 and batches == 6)
}

// Each of two regions has a web and a shop, with a credit and a debit of each amount from 1 to 100.
fn four_ledgers(north_web_divisor: F64) -> Profile {
  var rows = Rows()
  for region in ["north", "south"] {
    for channel in ["web", "shop"] {
      divisor = if region == "north" and channel == "web" { north_web_divisor } else { 1.0 }
      for amount in -100..=100 {
        if amount != 0 { rows.push([region, channel, "{F64(amount) / divisor}"]) }
      }
    }
  }

  schema = Schema { groups: ["region", "channel"], numbers: ["amount"] }
  profile_of(schema, ["region", "channel", "amount"], rows)
}

test "only the group has a rescaling, if the whole number's typical size is usual" {
  report = judged(four_ledgers(100.0), List.filled(12, four_ledgers(1.0)))
  expect sentences(report) == [
    "amount averages 0 in 800 rows, where -10.3 to 10.3 is usual: its values shifted within groups; "
      + `"web"/"north" has a typical size of 0.25 to 0.76 in 200 rows, where 25 to 76 is usual`,
  ]

  sent = json.encode(report)
  expect sent.count(`"rescaling"`) == 1
  expect sent.contains(`"rescaling":{"low":0.25,"high":0.76,"usual_low":25,"usual_high":76}}]`)
}
