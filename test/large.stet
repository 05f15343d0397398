// Profiles a batch of a million rows with 100,000 products, and judges it against twelve others.

import json
import oddbatch { Batch, History, Profile, Profiler, Schema, judge }
import random

const schema = Schema {
  groups: ["store"],
  categories: ["product"],
  numbers: ["price"],
  texts: ["id"],
}

fn profile_sales(stores: Int) -> Profile {
  var profiler = Profiler(schema, ["id", "store", "product", "price"]), rng = random.new(1)
  for row in 0..stores * 1000 {
    profiler.add([
      "order {row}",
      "store {row % stores}",
      "product {rng.below(100_000)}",
      "{rng.below(10_000)}.99",
    ])
  }

  profiler.profile()
}

fn batch(day: Int, take profile: Profile) -> Batch {
  Batch { id: "{day}", time: Moment.epoch() + 24h * day, period: "any", profile }
}

fn main() -> u8 {
  start = Clock.monotonic()
  whole = profile_sales(stores: 1000)
  Log.line("profiled in {Clock.monotonic() - start}")

  var history = History()
  for day in 0..12 { history.accept(batch(day, whole)) }
  loaded = json.decode<History>(json.encode(history))
  half = batch(12, profile_sales(stores: 500))

  judging = Clock.monotonic()
  healthy = judge(loaded, batch(12, whole))
  Log.line("judged in {Clock.monotonic() - judging}")

  vanished = judge(loaded, half).findings
    .count(finding => finding is :vanished_category(found) and found.field == "store")
  if whole.rows == 1_000_000 and healthy.verdict == :normal and vanished == 500 { return 0 }
  Log.line(
    "the whole batch was {healthy.verdict.name}, and {vanished} stores vanished from the other"
  )
  1
}
