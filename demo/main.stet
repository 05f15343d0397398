// Watches a made-up nightly sales feed for seven weeks. Things go wrong in the last one.

import csv
import oddbatch { Batch, History, Profile, Profiler, Schema, judge }
import random
import time

const schema = Schema { groups: ["region"], numbers: ["amount"], texts: ["order", "postcode"] }

fn profile_csv(text: Str) -> Profile {
  var reader = csv.named_reader(text, ',')
  var profiler = Profiler(schema, reader.names)
  while reader.next() { profiler.add(reader.row) }
  profiler.profile()
}

fn main() {
  var history = History(), rng = random.new(1)
  monday = time.Date.of(2026, 1, 5) else panic("that's a date")
  for day in 0..49 {
    date = monday.plus_days(day) else panic("that's a date")
    text = made_up_feed(edit rng, date, if day < 42 { :fine } else { last_week[day - 42] })

    batch = Batch.daily("sales-{date}", date, profile_csv(text))
    report = judge(history, batch)
    match report.verdict {
      // These first weeks are known to be good. Otherwise, someone should look before accepting.
      :normal | :undecided => history.accept(batch)
      // A rejection is final, so this batch just stays out of the history until someone decides.
      :unusual => {}
    }

    if day >= 41 { Console.print("{date} is {report.verdict.name}") }
    for finding in report.findings { Console.print("  {finding}") }
  }
}

type Trouble = fine | two_regions_missing | postcode_stuck | east_in_cents | north_is_busy

const last_week: List<Trouble> = [
  :fine,
  :two_regions_missing,
  :postcode_stuck,
  :east_in_cents,
  :north_is_busy,
  :fine,
  :fine,
]

table Region | typical_amount: Int {
  north      | 20
  east       | 40
  south      | 60
  west       | 80
}

fn made_up_feed(edit rng: random.Rng, date: time.Date, trouble: Trouble) -> Text {
  var text = "order,region,postcode,amount\n"
  orders = if date.weekday() <= 5 { 2000 } else { 600 }
  for order in 0..orders + rng.below(100) {
    region = if trouble == :north_is_busy and rng.chance(0.4) {
      Region.north
    } else {
      Region.all[rng.below(4)]
    }

    if trouble == :two_regions_missing and region is :south | :west { continue }
    postcode = if trouble == :postcode_stuck { 99999 } else { rng.between(10000, 99999) }
    var amount = region.typical_amount + rng.between(-15, 15)
    if trouble == :east_in_cents and region == :east { amount *= 100 }
    text.add("{date}-{order},{region.name},{postcode},{amount}\n")
  }

  text
}
