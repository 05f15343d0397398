// Finds a number whose mean or typical size has shifted, and works out whether its values did or
// only the mix of groups.

import ./causes { Movement, cause_of }
import ./finding { GroupShift, Rescaling, Shift }
import ./peers { Peer, shared_variations }
import ./profile { Group, Numbers }
import ./summary { Summary }
import ./typical_size
import ./usual { Level, Options, level_of, median, telling_rows }

// A group that's in this batch, and in enough of the baseline to have a usual mean.
data Familiar { group: Group, now: Summary, level: Level, rescaling: Rescaling? }

// `past` has the field from each baseline batch that had a value in it.
pub fn check(field: Str, numbers: Numbers, past: [Numbers], options: Options) -> Shift? {
  claim if result is some(shift) { shift.field == field and shift.counts(numbers) }
  claim if result is some(shift) { shift.is_fair() }

  all = try numbers.all
  earlier = past.filter_map(then => then.all)
  if repeats_single_value(all, earlier) { return none }

  level = level_of_mean(all, earlier)
  alike = past.filter(then => then.grouped_by == numbers.grouped_by)
  familiar = familiar_groups(numbers, alike, options)
  groups = shifted_groups(familiar, options)
  parts = split_change(numbers, all, level, familiar, alike, options)
  has_mean_shifted = has_shifted(all.mean, standard_error(all), level, options)
  resized = typical_size.check(all, earlier, options)
  source = resized.map(_ => typical_size.source_of(numbers, alike, options))

  // A change of typical size is only shown if the mean hides it, and it isn't due to the mix.
  rescaling = if has_mean_shifted or source is some(:mix) { none } else { resized }
  movement = if not groups.is_empty() or source is some(:values) {
    Movement.shifted
  } else {
    parts.movement
  }

  if not has_mean_shifted and rescaling is none and movement != :shifted { return none }

  var shift = Shift {
    field,
    count: all.count,
    mean: all.mean,
    usual: level.usual(options),
    cause: :unknown,
    within: parts.within,
    mix: parts.mix,
    unexplained: parts.unexplained,
    groups,
    rescaling,
  }

  shift.cause = cause_of(shift, movement)
  shift
}

// One value has no spread, so where most batches tie, even an accepted one would be a surprise.
fn repeats_single_value(now: Summary, past: [Summary]) -> Bool {
  now.count == 1 and past.any(then => then.count == 1 and then.mean == now.mean)
}

// A mean strays by at least its standard error.
fn level_of_mean(now: Summary, past: [Summary]) -> Level {
  spread = median(past.map(then => then.deviation))
  chance = max(spread / F64(now.count).sqrt(), median(past.map(standard_error)))
  level_of(past.map(then => F64(then.mean)), max(chance, error_of_few(now, past)), spread)
}

// A few values may all be alike by luck, and so show no error of their own. If the whole baseline
// has fewer than this batch, this is how much further the mean of so few of this batch's would
// stray.
fn error_of_few(now: Summary, past: [Summary]) -> F64 {
  before = past.map(then => F64(then.count)).sum()
  now.deviation * max(1.0 / before - 1.0 / F64(now.count), 0.0).sqrt()
}

fn standard_error(values: Summary) -> F64 { values.deviation / F64(values.count).sqrt() }

// A mean also has to stand out from its own standard error, or one wild value would pass for a
// shift.
fn has_shifted(mean: F64, error: F64, level: Level, options: Options) -> Bool {
  level.usual(options).excludes(mean) and (mean - level.median).abs() > options.threshold * error
}

fn familiar_groups(numbers: Numbers, past: [Numbers], options: Options) -> List<Familiar> {
  claim every each in result {
    numbers.groups.get(each.group) is some(now) and now.count == each.now.count
  }

  // Without groups, there's no telling whether the mix has changed.
  var familiar = List<Familiar>()
  if numbers.grouped_by.is_empty() { return familiar }
  for group, now in numbers.groups {
    seen = past.filter_map(then => then.groups.get(group))
    if seen.size >= options.min_history {
      familiar.push(Familiar {
        group,
        now,
        level: level_of_mean(now, seen),
        rescaling: typical_size.check(now, seen, options),
      })
    }
  }

  familiar
}

// A group with only a handful of values isn't judged alone, but counts toward `within`.
fn shifted_groups(familiar: [Familiar], options: Options) -> List<GroupShift> {
  claim every shift in result {
    any each in familiar { each.group == shift.group and each.now.count == shift.count }
  }

  var judged = familiar.filter(each => F64(each.now.count) >= telling_rows)
  shared = shared_variations(judged.map(as_peer))
  for at, edit each in judged {
    each.level.deviation = max(each.level.deviation, shared[at] * each.level.spread)
  }

  strict = options.for_each_of(judged.size)
  judged.filter_map(each => {
    has_mean_shifted = has_shifted(each.now.mean, standard_error(each.now), each.level, strict)
    if not has_mean_shifted and each.rescaling is none { return none }
    GroupShift {
      group: each.group,
      count: each.now.count,
      mean: each.now.mean,
      usual: each.level.usual(strict),
      rescaling: if has_mean_shifted { none } else { each.rescaling },
    }
  })
}

// Groups may be in different units, so each one's variation is a fraction of its own spread.
fn as_peer(group: Familiar) -> Peer {
  fraction = group.level.deviation / group.level.spread

  // A group whose values are all alike has no spread to measure by.
  Peer { rows: F64(group.now.count), variation: if fraction.is_finite() { fraction } else { 0.0 } }
}

// The three amounts add up to the change in the mean.
data Parts { within: F64, mix: F64, unexplained: F64, movement: Movement }

// Gives each baseline batch this one's mix of familiar groups. How far that moves their means is
// due to the mix, and how far this batch is from them even then is due to the values.
fn split_change(
  numbers: Numbers,
  all: Summary,
  level: Level,
  familiar: [Familiar],
  past: [Numbers],
  options: Options,
) -> Parts {
  change = all.mean - level.median
  if familiar.is_empty() {
    return Parts { within: 0.0, mix: 0.0, unexplained: change, movement: :steady }
  }

  var now = 0.0, mix = 0.0, chance = 0.0, error = 0.0, remixed = List.filled(past.size, 0.0)
  for each in familiar {
    weight = F64(each.now.count) / F64(all.count)
    now += weight * (each.now.mean - each.level.median)
    mix += weight * (each.level.median - level.median)
    chance = chance.hypot(weight * each.level.deviation)
    error = error.hypot(weight * standard_error(each.now))
    for at, then in past {
      if then.groups.get(each.group) is some(summary) {
        remixed[at] += weight * (summary.mean - each.level.median)
      }
    }
  }

  mix += mix_of_young_groups(numbers, all, level, past, options)

  // This is seldom quite zero, since the median of a skewed group's means is below their average.
  offset = level_of(remixed, chance, level.spread)
  is_all_familiar = familiar.sum(each => each.now.count) == all.count
  Parts {
    within: now - offset.median,
    mix: mix + offset.median,
    unexplained: if is_all_familiar { 0.0 } else { change - now - mix },
    movement: if has_shifted(now, error, offset, options) {
      :shifted
    } else if offset.usual(options).excludes(now) {
      :strayed
    } else {
      :steady
    },
  }
}

// A young group has been in the baseline, but too seldom to judge its values. How dear or cheap it
// has been is still part of the mix. Otherwise it would seem to have left the mix, and a change in
// its values could pass for that.
fn mix_of_young_groups(
  numbers: Numbers,
  all: Summary,
  level: Level,
  past: [Numbers],
  options: Options,
) -> F64 {
  var mix = 0.0
  for group, now in numbers.groups {
    means = past.filter_map(then => then.groups.get(group)).map(then => F64(then.mean))
    if 0 < means.size < options.min_history {
      mix += F64(now.count) / F64(all.count) * (median(means) - level.median)
    }
  }

  mix
}
