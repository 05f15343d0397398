// Holds each simulated feed to README.md's rates of false alarms. The tests only have time for 100
// nights of most feeds, which can't tell 1% from 2%. This takes a few minutes:
//
//     stet build slow/false_alarms.stet -o tmp/false_alarms && tmp/false_alarms

import oddbatch { Batch, History, Options, Profile, Schema, judge, profile_of }
import parallel
import random
import /tests/noisy

// One run isn't enough. The erratic feed's rate with 6 batches is from 2.2% to 3.7%, by the seed.
const seeds = [1, 2, 3, 4, 5, 6, 7, 8, 9, 10, 11, 12]
const nights_each = 3000

// Each feed's limits are in alarms for 1,000 nights, with 6 batches of history and with 12.
table Feed        | limit_with_6: Int | limit_with_12: Int {
  tiny            | 30                | 9
  long_tail       | 30                | 9
  skewed          | 30                | 9
  small_groups    | 30                | 9
  erratic         | 30                | 9
  small_stores    | 9                 | 9
  swinging_stores | 30                | 30
  resent_orders   | 30                | 9
  three_lines     | 30                | 30
  several_lines   | 30                | 30
}

fn Feed.draw(self, edit rng: random.Rng) -> Profile {
  match self {
    :tiny => noisy.draw(edit rng, noisy.tiny)
    :long_tail => noisy.draw(edit rng, noisy.long_tail)
    :skewed => noisy.draw(edit rng, noisy.skewed)
    :small_groups => noisy.draw(edit rng, noisy.small_groups)
    :erratic => noisy.draw(edit rng, noisy.erratic)
    :small_stores => scattered(edit rng, swing: 0.0)
    :swinging_stores => scattered(edit rng, swing: 0.3)
    :resent_orders => resent(edit rng)
    :three_lines => noisy.orders(edit rng, 200, stores: 50, lines: (3, 3))
    :several_lines => noisy.orders(edit rng, 200, stores: 50, lines: (1, 5))
  }
}

// About 200 rows, over 50 stores.
fn scattered(edit rng: random.Rng, swing: F64) -> Profile {
  count = (200.0 * noisy.wander(edit rng, swing)).round().to_int_clamped(0)
  rows: List<List<Text>> = List.filled_by(count, _ => ["s{rng.below(50)}"])
  profile_of(Schema { groups: ["store"] }, ["store"], rows)
}

// About 1,000 orders with a key, of which about 3% are sent twice. That share wanders too.
fn resent(edit rng: random.Rng) -> Profile {
  count = (1000.0 * noisy.wander(edit rng, 0.1)).round().to_int_clamped(0)
  (first, rate) = (rng.below(1 << 60), 0.03 * noisy.wander(edit rng, 0.3))
  var rows = List<List<Text>>()
  for order in first..first + count {
    rows.grow_by(if rng.chance(rate) { 2 } else { 1 }, ["{order}"])
  }

  profile_of(Schema { key: ["order"] }, ["order"], rows)
}

data Alarms { with_6: Int = 0, with_12: Int = 0 }

// Every night is accepted, since they're all healthy.
fn count_alarms(feed: Feed, seed: Int) -> Alarms {
  var rng = random.new(seed), history = History(), alarms = Alarms {}
  for day in 0..nights_each + 12 {
    time = Moment.epoch() + 24h * day
    batch = Batch { id: "{day}", time, period: "any", profile: feed.draw(edit rng) }
    if day >= 12 {
      if judge(history, batch, Options { window: 6 }).verdict != :normal { alarms.with_6 += 1 }
      if judge(history, batch).verdict != :normal { alarms.with_12 += 1 }
    }

    history.forget_before(time - 24h * 12)
    history.accept(batch)
  }

  alarms
}

fn main() -> u8 {
  nights = seeds.size * nights_each
  var exit_code: u8 = 0
  for feed in Feed.all {
    runs = parallel.map(seeds, seed => count_alarms(feed, seed))
    (with_6, with_12) = (runs.sum(run => run.with_6), runs.sum(run => run.with_12))
    Console.print("{feed.name}: {with_6} and {with_12} alarms in {nights} nights")
    if with_6 * 1000 > feed.limit_with_6 * nights or with_12 * 1000 > feed.limit_with_12 * nights {
      Log.line("{feed.name} has more false alarms than README.md says")
      exit_code = 1
    }
  }

  exit_code
}
