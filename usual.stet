// Works out what would be no surprise, from the medians and typical deviations of earlier batches.

import sorted

pub data Options {
  // The most batches that a baseline has.
  window: Size = 12,
  // The fewest batches that can judge another. It takes three to have a typical deviation.
  min_history: Size = 6,
  // How many typical deviations from the median it takes to be a surprise.
  threshold: F64 = 5.0,
  // Smaller changes aren't reported, however steady the feed is. It's a fraction of the usual
  // count, or for a mean, of the values' standard deviation.
  min_change: F64 = 0.1,
}
  where 3 <= min_history <= window
    and threshold > 0.0
    and threshold.is_finite()
    and 0.0 <= min_change < 1.0

// The more things are checked, the further the oddest of them strays by chance. This raises the
// threshold so that all of them together give about as many false alarms as one would.
internal fn Options.for_each_of(self, checks: Size) -> Options {
  if checks <= 1 { return self }
  Options { ..self, threshold: @threshold.hypot((2.0 * F64(checks).ln()).sqrt()) }
}

// The baseline's median, and the range around it in which a value is no surprise.
pub data Usual { median: F64, low: F64, high: F64 }

pub fn Usual.excludes(self, value: F64) -> Bool { value < @low or value > @high }

// Chance alone can add or remove a handful of rows, so it takes this many to be evidence.
pub const telling_rows = 10.0

// On a square root scale, chance moves a count of any size by about this much.
const chance_deviation = 0.5

// Scales a median absolute deviation to match a normal distribution's standard deviation.
const normal_scale = 1.4826

pub fn median(samples: [F64]) -> F64 {
  middle = sorted.quantiles(samples, [0.5]) else panic("there's a sample, and none is NaN")
  middle[0]
}

// The median distance from the median. A few samples often agree by luck, so it's widened for them.
fn typical_deviation(samples: [F64]) -> F64 {
  require samples.size >= 3

  center = median(samples)
  widening = F64(samples.size) / F64(samples.size - 2)
  median(samples.map(sample => (sample - center).abs())) * normal_scale * widening
}

// Where a measurement has tended to be, how far it strays, and how widely its values are spread.
pub data Level { median: F64, deviation: F64, spread: F64 }

// `chance` is the least that the measurement is taken to stray, however well the samples agree.
pub fn level_of(samples: [F64], chance: F64, spread: F64) -> Level {
  Level { median: median(samples), deviation: max(typical_deviation(samples), chance), spread }
}

pub fn Level.usual(self, options: Options) -> Usual {
  reach = max(options.threshold * @deviation, options.min_change * @spread)
  Usual { median: @median, low: @median - reach, high: @median + reach }
}

pub fn usual_count(counts: [F64], options: Options) -> Usual {
  count_level(counts, is_steady(counts)).usual(options)
}

// How many of an earlier batch's rows were of some kind, such as blank.
pub data Share { count: Int, rows: Size } where rows > 0

// Returns how many such rows would be usual in a batch that has `rows` in all.
pub fn usual_share(shares: [Share], rows: Size, options: Options) -> Usual {
  share_level(shares, rows).usual(options).at_most(rows)
}

internal fn Usual.at_most(self, rows: Size) -> Usual {
  Usual { ..self, high: min(@high, F64(rows)) }
}

// Counts are compared by their square roots. Otherwise a feed that varies by a fifth could lose
// nearly all of its rows, and still be within five deviations.
pub data CountLevel { median: F64, root_deviation: F64, is_steady: Bool }

pub fn share_level(shares: [Share], rows: Size) -> CountLevel {
  scaled = shares.map(share => F64(share.count) * F64(rows) / F64(share.rows))

  // Scaling down would make any counts look steady, so that's decided from the real ones.
  count_level(scaled, is_steady(shares.map(share => F64(share.count))))
}

fn count_level(counts: [F64], steady: Bool) -> CountLevel {
  root_deviation = typical_deviation(counts.map(count => count.sqrt()))
  CountLevel { median: median(counts), root_deviation, is_steady: steady }
}

pub fn CountLevel.usual(self, options: Options) -> Usual {
  (chance, handful) = if @is_steady { (0.0, 0.0) } else { (chance_deviation, telling_rows) }
  reach = options.threshold * max(@root_deviation, chance)
  slack = max(options.min_change * @median, handful)
  low = max(min(max(@median.sqrt() - reach, 0.0).powi(2), @median - slack), 0.0)
  high = max((@median.sqrt() + reach).powi(2), @median + slack)

  // Rows come whole, so the counts on either side of the median are never a surprise.
  Usual { median: @median, low: min(low, @median.floor()), high: max(high, @median.ceil()) }
}

// Whether counts agree far too closely to be left to chance, as with one row for each store.
fn is_steady(counts: [F64]) -> Bool {
  counts.min() is some(least)
    and counts.max() is some(most)
    and least >= telling_rows
    and most.sqrt() - least.sqrt() < chance_deviation / 4.0
}
