// Tries healthy and faulty nights of the noisy feeds.

import oddbatch { Report }
import random
import ./feeds { count_alarms, judged, shift_in }
import ./noisy { Fault, Shape, draw, erratic, long_tail, skewed, small_groups, tiny }

test "few healthy nights raise an alarm" {
  set_time_limit(120s)
  shape = each(tiny, long_tail, skewed, small_groups, erratic)
  var rng = random.new(1)
  nights = List.filled_by(112, _ => draw(edit rng, shape))
  expect count_alarms(nights, window: 6) <= 5
  expect count_alarms(nights, window: 12) <= 2
}

// Returns the reports on ten nights that have the fault.
fn reports(shape: Shape, fault: Fault) -> List<Report> {
  var rng = random.new(2)
  past = List.filled_by(21, _ => draw(edit rng, shape))
  List.filled_by(10, day => judged(draw(edit rng, shape, fault), past[day..day + 12]))
}

test "a night with half of its regions missing is never normal" {
  set_time_limit(120s)
  for report in reports(each(tiny, long_tail, skewed, small_groups, erratic), :half_missing) {
    expect report.findings.any(
      finding => finding is :vanished_category(found) and found.field == "region"
    )
  }
}

test "a real rise in prices is put down to the values" {
  set_time_limit(120s)
  for report in reports(each(long_tail, erratic), each(Fault.all_dearer, Fault.one_dearer)) {
    expect shift_in(report)?.cause == :within_groups
  }
}

test "a change of mix isn't" {
  set_time_limit(120s)
  for report in reports(each(long_tail, erratic), :mostly_cheap_regions) {
    expect shift_in(report)?.cause == :mix
  }
}

test "the parts of a shift add up to the change in its mean" {
  set_time_limit(120s)
  shifts = reports(
    each(long_tail, skewed, small_groups),
    each(Fault.all_dearer, Fault.mostly_cheap_regions),
  ).filter_map(shift_in)
  expect not shifts.is_empty()
  for shift in shifts {
    expect (shift.within + shift.mix + shift.unexplained).is_near(
      shift.mean - shift.usual.median,
      1e-9,
    )
  }
}
