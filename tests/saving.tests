import json
import oddbatch { Batch, History, Profile, Schema, judge, profile_of }
import ./feeds { batch_on, history_of, judged }
import ./orders { accepted, fresh, fresh_in, fresh_week, order_batch, with_orders }

fn sample(price: F64) -> Profile {
  schema = Schema { groups: ["region"], numbers: ["price"], texts: ["note"] }
  profile_of(
    schema,
    ["region", "price", "note"],
    [["north", "{price}", "\"é\""], ["north", "0.1", ""], ["", "{price / 3.0}", ""]],
  )
}

fn saved() -> Text {
  var history = history_of(List.filled(7, sample(2.0)))
  history.reject("day 3")
  json.encode(history)
}

test "a saved history gives the same reports, and remembers its rejections" {
  var history = json.decode<History>(saved())
  expect json.encode(history) == saved()
  report = judge(history, batch_on(7, sample(900.0)))
  expect report.baseline == ["day 0", "day 1", "day 2", "day 4", "day 5", "day 6"]
  expect report.findings == judged(sample(900.0), List.filled(6, sample(2.0))).findings
  expect history.accept(batch_on(3, sample(2.0))) fails :was_rejected("day 3")
}

test "a batch reads back exactly, so it can be accepted again" (
  price: F64,
  time: Moment,
  id: Text,
) {
  if not (price.abs() <= 1e100) { return }  // A profiler refuses these.
  batch = Batch { id, time, period: id, profile: sample(price) }
  var history = History()
  history.accept(batch)
  var loaded = json.decode<History>(json.encode(history))
  loaded.accept(batch)
  expect loaded.is_accepted(id)
}

test "a history that breaks the rules isn't read" {
  (good, bad) = each(
    (`"rejected":["day 3"]`, `"rejected":["day 2"]`),
    (`"id":"day 2"`, `"id":"day 3"`),
    (`"rows":3`, `"rows":4`),
    (`"blanks":2`, `"blanks":4`),
    (`"north":2`, `"north":1`),
    (`"low":0.1`, `"low":50`),
    (`"all":{"count":3,"low":0.1`, `"all":{"count":3,"low":50`),
    (`"magnitudes":{"count":3,"low":0.1`, `"magnitudes":{"count":3,"low":0`),
  )

  expect saved().contains(good)
  expect json.decode<History>(saved().replace(good, bad)) fails _
}

test "a report can be sent as JSON" {
  sized = Profile { rows: 100, fields: Map() }
  expect json.encode(judged(Profile { ..sized, rows: 7 }, List.filled(6, sized)).findings)
    == `[{"kind":"odd_volume","rows":7,"usual":{"median":100,"low":90,"high":110}}]`
}

test "times that are distant or finely divided are saved too" {
  time = Moment.epoch() + each(1us, 24h * 365 * 17_000, 24h * 365 * -17_000)
  var history = History()
  history.accept(Batch { id: "a", time, period: "any", profile: sample(1.0) })
  var loaded = json.decode<History>(json.encode(history))
  loaded.accept(Batch { id: "a", time, period: "any", profile: sample(1.0) })
  expect loaded.is_accepted("a")
}

test "a saved history still finds repeats and copies" {
  history = accepted(fresh_week())
  batch = order_batch(
    8,
    each(fresh(3), fresh_in("north", 3) + with_orders(fresh_in("south", 8), ["k", "k"])),
  )
  report = judge(json.decode<History>(json.encode(history)), batch)
  expect report.verdict == :unusual and report == judge(history, batch)
}

// If this changed, no batch would be a copy of one that's already saved. The sum was worked out
// with Python's hashlib.
test "a fingerprint is saved as it always was" {
  saved_text = json.encode(accepted([[["k1", "north", "19"], ["é", " ", "21"]]]))
  expect saved_text.contains(
    `"whole":{"rows":2,"hash_sum":"27801535367948571381","value_sum":"27801535367948571381"}`
  )
}

// That goes for the shortest form of a number too.
test "a fingerprint by value is saved as it always was" {
  amounts: List<Text> = ["019.50", "-0.0", "1E21", ".00000010", " "]
  saved_text = json.encode(accepted([amounts.map(amount => ["k", "north", amount])]))
  expect saved_text.contains(
    `"hash_sum":"48981801603245509134","value_sum":"39729204872424329338"}`
  )
}

test "a history whose counts of records contradict each other isn't read" {
  saved_text = json.encode(accepted([with_orders(fresh(1), ["k", "k"])]))
  (good, bad) = each(
    (`"repeats":{"count":1`, `"repeats":{"count":0`),
    (`"repeats":{"count":1`, `"repeats":{"count":200`),
    (`"recurring":1`, `"recurring":0`),
    (`{"rows":100`, `{"rows":9`),
    (`{"rows":100`, `{"rows":201`),
  )

  expect saved_text.contains(good)
  expect json.decode<History>(saved_text.replace(good, bad)) fails _
}
