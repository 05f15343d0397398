// Noisy feeds, in which volumes, blanks and prices all wander from night to night.

import oddbatch { Cause, Options, Profile, Profiler, Report, Schema }
import random
import ./feeds { judged }

// `wobble` is how much counts wander, and `drift` how much a region's prices do. `skew` is the
// standard deviation of a price's logarithm.
data Shape { rows: F64, regions: Int, wobble: F64, drift: F64, skew: F64, products: F64 }

const tiny = Shape { rows: 60.0, regions: 8, wobble: 0.0, drift: 0.0, skew: 0.4, products: 10.0 }

const long_tail = Shape {
  rows: 2000.0,
  regions: 8,
  wobble: 0.1,
  drift: 0.03,
  skew: 0.4,
  products: 1000.0,
}

const skewed = Shape { ..long_tail, skew: 1.2, products: 20.0 }
const small_groups = Shape { ..skewed, regions: 400, skew: 0.8 }

const erratic = Shape {
  rows: 8000.0,
  regions: 40,
  wobble: 0.2,
  drift: 0.05,
  skew: 0.2,
  products: 20.0,
}

type Fault = healthy | half_missing | all_dearer | one_dearer | mostly_cheap_regions

const schema = Schema {
  groups: ["region"],
  categories: ["product"],
  numbers: ["price"],
  texts: ["note"],
}

fn wander(edit rng: random.Rng, by: F64) -> F64 { (rng.normal() * by).exp() }

fn night(edit rng: random.Rng, shape: Shape, fault: Fault = :healthy) -> Profile {
  var profiler = Profiler(schema, ["region", "product", "price", "note"])
  per_region = shape.rows / F64(shape.regions) * wander(edit rng, shape.wobble)
  blank_rate = 0.1 * wander(edit rng, shape.wobble)
  for region in 0..shape.regions {
    var rows = per_region * wander(edit rng, shape.wobble)
    var level = (20.0 + 80.0 * F64(region) / F64(shape.regions)) * wander(edit rng, shape.drift)
    match fault {
      :healthy => {}
      :half_missing => if region % 2 == 1 { continue }
      :all_dearer => level *= 1.3
      :one_dearer => if region == 1 { level *= 2.0 }
      :mostly_cheap_regions => rows *= if region < shape.regions / 2 { 1.8 } else { 0.2 }
    }

    for _ in 0..(rows + rng.normal() * rows.sqrt()).round().to_int_clamped(0) {
      product = shape.products.pow(rng.float()).floor()
      price = level * wander(edit rng, shape.skew)
      note = if rng.chance(blank_rate) { 0 } else { rng.between(1, 9) }
      profiler.add(["r{region}", "p{product}", price.to_fixed(2), "x".repeat(note)])
    }
  }

  profiler.profile()
}

test "few healthy nights raise an alarm" {
  set_time_limit(120s)
  shape = each(tiny, long_tail, skewed, small_groups, erratic)
  var rng = random.new(1)
  nights = List.filled_by(112, _ => night(edit rng, shape))
  for (window, most_alarms) in [(6, 5), (12, 2)] {
    var alarms = 0
    for day in 12..112 {
      if judged(nights[day], nights[day - window..day]).verdict != :normal { alarms += 1 }
    }

    expect alarms <= most_alarms
  }
}

// Returns the reports on ten nights that have the fault.
fn reports(shape: Shape, fault: Fault) -> List<Report> {
  var rng = random.new(2)
  past = List.filled_by(21, _ => night(edit rng, shape))
  List.filled_by(10, day => judged(night(edit rng, shape, fault), past[day..day + 12]))
}

fn cause_in(report: Report) -> Cause? {
  for finding in report.findings {
    if finding is :shifted_values(shift) { return shift.cause }
  }

  none
}

test "a night with half of its regions missing is never normal" {
  set_time_limit(120s)
  for report in reports(each(tiny, long_tail, skewed, small_groups, erratic), :half_missing) {
    expect report.findings.any(
      finding => finding is :vanished_category(found) and found.field == "region"
    )
  }
}

test "a real rise in prices is put down to the values" {
  set_time_limit(120s)
  for report in reports(each(long_tail, erratic), each(Fault.all_dearer, Fault.one_dearer)) {
    expect cause_in(report) == :within_groups
  }
}

test "a change of mix isn't" {
  set_time_limit(120s)
  for report in reports(each(long_tail, erratic), :mostly_cheap_regions) {
    expect cause_in(report) == :mix
  }
}

test "the parts of a shift add up to the change in its mean" {
  set_time_limit(120s)
  shifts = reports(
    each(long_tail, skewed, small_groups),
    each(Fault.all_dearer, Fault.mostly_cheap_regions),
  )
    .flat_map(report => report.findings)
    .filter_map(finding => if finding is :shifted_values(shift) { shift } else { none })
  expect not shifts.is_empty()
  for shift in shifts {
    expect (shift.within + shift.mix + shift.unexplained).is_near(
      shift.mean - shift.usual.median,
      1e-9,
    )
  }
}
