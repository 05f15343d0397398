// Tries healthy and faulty nights of the noisy feeds.

import oddbatch { Cause, Report }
import random
import ./feeds { judged }
import ./noisy { Fault, Shape, erratic, long_tail, night, skewed, small_groups, tiny }

test "few healthy nights raise an alarm" {
  set_time_limit(120s)
  shape = each(tiny, long_tail, skewed, small_groups, erratic)
  var rng = random.new(1)
  nights = List.filled_by(112, _ => night(edit rng, shape))
  for (window, most_alarms) in [(6, 5), (12, 2)] {
    var alarms = 0
    for day in 12..112 {
      if judged(nights[day], nights[day - window..day]).verdict != :normal { alarms += 1 }
    }

    expect alarms <= most_alarms
  }
}

// Returns the reports on ten nights that have the fault.
fn reports(shape: Shape, fault: Fault) -> List<Report> {
  var rng = random.new(2)
  past = List.filled_by(21, _ => night(edit rng, shape))
  List.filled_by(10, day => judged(night(edit rng, shape, fault), past[day..day + 12]))
}

fn cause_in(report: Report) -> Cause? {
  for finding in report.findings {
    if finding is :shifted_values(shift) { return shift.cause }
  }

  none
}

test "a night with half of its regions missing is never normal" {
  set_time_limit(120s)
  for report in reports(each(tiny, long_tail, skewed, small_groups, erratic), :half_missing) {
    expect report.findings.any(
      finding => finding is :vanished_category(found) and found.field == "region"
    )
  }
}

test "a real rise in prices is put down to the values" {
  set_time_limit(120s)
  for report in reports(each(long_tail, erratic), each(Fault.all_dearer, Fault.one_dearer)) {
    expect cause_in(report) == :within_groups
  }
}

test "a change of mix isn't" {
  set_time_limit(120s)
  for report in reports(each(long_tail, erratic), :mostly_cheap_regions) {
    expect cause_in(report) == :mix
  }
}

test "the parts of a shift add up to the change in its mean" {
  set_time_limit(120s)
  shifts = reports(
    each(long_tail, skewed, small_groups),
    each(Fault.all_dearer, Fault.mostly_cheap_regions),
  )
    .flat_map(report => report.findings)
    .filter_map(finding => if finding is :shifted_values(shift) { shift } else { none })
  expect not shifts.is_empty()
  for shift in shifts {
    expect (shift.within + shift.mix + shift.unexplained).is_near(
      shift.mean - shift.usual.median,
      1e-9,
    )
  }
}
