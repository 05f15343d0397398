// Profiles batches of a million rows with a key, in 100,000 groups, and finds what came twice.

import oddbatch { Batch, History, Profile, Profiler, Schema, judge }

const schema = Schema { groups: ["store"], numbers: ["price"], key: ["order", "line"] }
const stores = 100_000

// Each store has ten rows. `order_of` gives a row's order, and every price ends in `cents`.
fn profile_orders(cents: Str, order_of: fn(Int) -> Text) -> Profile {
  var profiler = Profiler(schema, ["order", "line", "store", "price"])
  for row in 0..10 * stores {
    profiler.add([order_of(row), "1", "store {row % stores}", "{row / stores}.{cents}"])
  }

  profiler.profile()
}

fn batch(day: Int, take profile: Profile) -> Batch {
  Batch { id: "{day}", time: Moment.epoch() + 24h * day, period: "any", profile }
}

fn main() -> u8 {
  start = Clock.monotonic()
  usual = profile_orders("90", row => "order {row}")
  Log.line("profiled in {Clock.monotonic() - start}")

  // These are all at one time, so they don't excuse a copy.
  var history = History()
  for day in 0..12 {
    history.accept(Batch { ..batch(0, copy usual), id: "copy {day.zero_pad(2)}" })
  }

  // The even stores are sent again with their prices trimmed, and the odd ones have each of their
  // new orders twice.
  mixed = profile_orders("9", row => if row % 2 == 0 {
    "order {row}"
  } else {
    "new {row % (5 * stores)}"
  })

  judging = Clock.monotonic()
  findings = judge(history, batch(1, mixed)).findings
  Log.line("judged in {Clock.monotonic() - judging}")

  copied = findings.count(finding => finding is :copied_group(found) and found.rows == 10)
  has_repeats = findings.first() is some(:repeated_keys(found)) and found.repeats == 250_000
  is_copy = judge(history, batch(1, usual)).findings is [:copied_batch(_)]
  if findings.size == 50_001 and copied == 50_000 and has_repeats and is_copy { return 0 }
  Log.line("{copied} of {findings.size} findings were copied groups, or another kind was missed")
  1
}
