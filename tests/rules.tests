// Tries the rules in NOTES.md on generated batches, working from the rows and not the profiles.

import json
import oddbatch { Finding, Number, Options, Profile, Report, Schema, profile_of }
import random
import ./feeds { Rows, history_of, judged }

const header: List<Text> = ["region", "status", "price", "note"]

const schema = Schema {
  groups: ["region"],
  categories: ["status"],
  numbers: ["price"],
  texts: ["note"],
}

// With so few labels, batches often share them.
table Label | cell: Str {
  blank     | ""
  spaces    | "  "
  a         | "a"
  b         | "b"
  c         | "c"
}

// A run of equal rows, so that a short list makes a batch that's large enough to have findings.
data Run { region: Label, status: Label, price: Number?, note: Label, length: u8 }

fn rows_of(runs: [Run]) -> Rows {
  var rows = Rows()
  for run in runs {
    price: Text = if run.price is some(number) { "{number}" } else { "" }
    rows.grow_by(run.length, [run.region.cell, run.status.cell, price, run.note.cell])
  }

  rows
}

fn profile(rows: Rows) -> Profile { profile_of(schema, header, rows) }

// Each baseline batch has the same runs, and one of its own.
data Past { shared: List<Run>, own: [Run; 3] }

fn report_on(rows: Rows, past: Past) -> Report {
  profiles = past.own.map(run => profile(rows_of(past.shared + [run])))
  judged(profile(rows), profiles, Options { min_history: 3, threshold: 1.0 })
}

test "the order of rows makes no difference to a profile or a report" (
  runs: List<Run>,
  past: Past,
  seed: Int,
) {
  rows = rows_of(runs)
  var shuffled = copy rows, rng = random.new(seed)
  rng.shuffle(edit shuffled)
  expect json.encode(report_on(shuffled, past)) == json.encode(report_on(rows, past))
  expect identical_profiles(profile(shuffled), profile(rows))
}

// Maps are equal whatever their order, but the saved text has to match too.
fn identical_profiles(a: Profile, b: Profile) -> Bool {
  json.encode(history_of([a])) == json.encode(history_of([b]))
}

fn cells(rows: Rows, field: Str) -> List<Text> {
  position = header.find_where(name => name == field) else panic("that's a field")
  rows.map(row => row[position].trim())
}

fn filled(rows: Rows, field: Str) -> List<Text> { cells(rows, field).filter(cell => cell != "") }

fn prices(rows: Rows) -> List<F64> { filled(rows, "price").filter_map(cell => cell.to_float()) }

fn agrees_with(finding: Finding, rows: Rows) -> Bool {
  match finding {
    :odd_volume(found) => found.rows == rows.size
    :odd_blanks(found) =>
      found.rows == rows.size and found.blanks == rows.size - filled(rows, found.field).size
    :vanished_category(found) => not cells(rows, found.field).has(found.category)
    :odd_category(found) => found.rows == rows.size
      and found.count == cells(rows, found.field).count(cell => cell == found.category)
    :frozen_field(found) => found.count == filled(rows, found.field).size
      and filled(rows, found.field).all(cell => cell == found.value)
    :shifted_values(shift) => shift.count == prices(rows).size
      and shift.groups.all(
        each => each.count == prices(rows.filter(row => row[0].trim() == each.group[0])).size
      )
    :odd_range(found) => prices(rows).min() == found.low and prices(rows).max() == found.high
    :repeated_keys(_) | :copied_batch(_) | :copied_group(_) => false  // The schema has no key.
  }
}

test "every count in a finding is what counting the rows gives" (runs: List<Run>, past: Past) {
  rows = rows_of(runs)
  for finding in report_on(rows, past).findings {
    expect agrees_with(finding, rows) and not "{finding}".contains("NaN")
    if finding is :vanished_category(found) {
      counts = past.own
        .map(run => rows_of(past.shared + [run]))
        .filter(then => not then.is_empty())
        .map(then => cells(then, found.field).count(cell => cell == found.category))
      expect (found.seen_in, found.batches) == (counts.count(count => count > 0), counts.size)
    }
  }
}

test "a batch that's just like its baseline is normal" (runs: List<Run>) {
  same = profile(rows_of(runs))
  expect judged(same, List.filled(6, same)).verdict == :normal
}

fn in_region(region: Label, length: u8) -> Run {
  Run { region, status: :a, price: 1.0, note: :a, length }
}

// A region's rows on each of three nights.
fn rows_by_night(region: Str, nights: [Rows]) -> List<Int> {
  nights.map(rows => cells(rows, "region").count(cell => cell == region))
}

// Whether README.md lets region "a" be absent by chance. Over three nights, it takes just one other
// of about its size that went missing. Three regions are too few to be many, or far more than one.
fn may_be_absent(nights: [Rows]) -> Bool {
  own = rows_by_night("a", nights)
  if own.all(count => count >= 40) { return false }
  size = own.sorted()[1]
  ["b", "c"].any(region => {
    other = rows_by_night(region, nights)
    went_missing = (other[0] > 0 and other[1] == 0) or (other[1] > 0 and other[2] == 0)
    went_missing and size < 2 * other.sorted()[1] < 4 * size
  })
}

test "a region that every baseline batch had in numbers has vanished, unless that may be chance" (
  runs: List<Run>,
  past: Past,
) {
  // Drawn runs seldom make a region that comes and goes, so one may be added.
  flaky = in_region(:b, each(0, 10, 40))
  regular = in_region(:a, each(10, 40))
  nights = List.filled_by(3, at => {
    rows_of(past.shared + [past.own[at], regular] + if at == 1 { [] } else { [flaky] })
  })

  rows = rows_of(runs.filter(run => run.region != :a))
  report = judged(profile(rows), nights.map(profile), Options { min_history: 3 })
  has_vanished = report.findings.any(finding => {
    finding is :vanished_category(found) and found.field == "region" and found.category == "a"
  })

  expect rows.is_empty() or has_vanished == not may_be_absent(nights)
  expect report.verdict == :unusual or (not rows.is_empty() and may_be_absent(nights))
}

test "a region of ten rows can be absent, if another like it has been" {
  (a, b) = (rows_of([in_region(:a, 10)]), rows_of([in_region(:b, 10)]))
  report = judged(profile(b), [a + b, a, a + b].map(profile), Options { min_history: 3 })

  // Two batches are too little history for the other region's prices.
  expect (report.verdict, report.findings, report.unjudged) == (:undecided, [], ["price"])
}

type Price = Int where 0 <= it <= 1000
type GroupSize = Int where 10 <= it <= 300

fn sales(prices_by_region: [Int], sizes: [Int]) -> Profile {
  var rows = Rows()
  for region, price in prices_by_region {
    rows.grow_by(sizes[region], ["r{region}", "", "{price - 1}", ""])
    rows.grow_by(sizes[region], ["r{region}", "", "{price + 1}", ""])
  }

  profile(rows)
}

test "whatever the mix, values are blamed exactly when a group's have moved" (
  usual: [Price; 3],
  sizes_before: [GroupSize; 3],
  sizes_now: [GroupSize; 3],
  has_moved: Bool,
) {
  var now = usual
  if has_moved {
    now[1] = if usual[1] < 500 { usual[1] + 5 } else { usual[1] - 5 }
  }

  report = judged(sales(now, sizes_now), List.filled(6, sales(usual, sizes_before)))
  causes = report.findings.filter_map(finding => if finding is :shifted_values(shift) {
    shift.cause
  } else {
    none
  })

  expect if has_moved { causes is [:within_groups | :both] } else { causes is [] | [:mix] }
}

type Nights = Int where 1 <= it <= 6

// The part within groups is known from how the feed was made, and isn't taken from the finding.
test "a real shift is never excused as the mix, however short its group's history is" (
  seed: Int,
  nights_open: Nights,
) {
  var rng = random.new(seed)
  usual = List.filled_by(3, _ => rng.below(200))
  sizes = List.filled_by(3, _ => rng.between(10, 100))
  past = List.filled_by(6, day => {
    sales(usual, [sizes[0], sizes[1], if day < 6 - nights_open { 0 } else { sizes[2] }])
  })

  for _ in 0..10 {
    price = rng.below(200)
    sizes_now = sizes.map(size => if rng.chance(0.5) { size } else { rng.between(10, 100) })
    within = F64((price - usual[2]) * sizes_now[2]) / F64(sizes_now.sum())
    for finding in judged(sales([usual[0], usual[1], price], sizes_now), past).findings {
      if finding is :shifted_values(shift) {
        mix = shift.mean - shift.usual.median - within
        expect shift.cause != :mix or within.abs() <= mix.abs() / 4.0 + 1e-9
      }
    }
  }
}

// Most values are the same, as with quantities or discounts. `odd` is the chance of another.
table Ties        | odd: F64 {
  some_tied       | 0.4
  most_tied       | 0.2
  nearly_all_tied | 0.05
}

// Each region's values are drawn in the same way every night, and the second region's are higher.
fn tied(edit rng: random.Rng, ties: Ties, sizes: [Int; 2]) -> Profile {
  var rows = Rows()
  for region, size in sizes {
    for _ in 0..size {
      price = 4 * region + if rng.chance(ties.odd) { rng.between(2, 4) } else { 1 }
      rows.push(["r{region}", "", "{price}", ""])
    }
  }

  profile(rows)
}

test "a change of mix is seldom blamed on the values, however small a group was or tied they are" {
  set_time_limit(120s)
  (ties, size_before) = (each(Ties.all), each(1, 2, 5, 20))
  var rng = random.new(1)
  nights = List.filled_by(62, _ => tied(edit rng, ties, [400, size_before]))
  var blamed = 0
  for day in 12..62 {
    report = judged(tied(edit rng, ties, [200, 400]), nights[day - 12..day])
    blamed += report.findings.count(
      finding => finding is :shifted_values(shift) and shift.cause is :within_groups | :both
    )
  }

  expect blamed <= 1
}
