import json
import oddbatch { Batch, History, Profile, Schema, judge, profile_of }
import ./feeds { batch_on, history_of, judged }

fn sample(price: F64) -> Profile {
  schema = Schema { groups: ["region"], numbers: ["price"], texts: ["note"] }
  profile_of(
    schema,
    ["region", "price", "note"],
    [["north", "{price}", "\"é\""], ["north", "0.1", ""], ["", "{price / 3.0}", ""]],
  )
}

fn saved() -> Text {
  var history = history_of(List.filled(7, sample(2.0)))
  history.reject("day 3")
  json.encode(history)
}

test "a saved history gives the same reports, and remembers its rejections" {
  var history = json.decode<History>(saved())
  expect json.encode(history) == saved()
  report = judge(history, batch_on(7, sample(900.0)))
  expect report.baseline == ["day 0", "day 1", "day 2", "day 4", "day 5", "day 6"]
  expect report.findings == judged(sample(900.0), List.filled(6, sample(2.0))).findings
  expect history.accept(batch_on(3, sample(2.0))) fails :was_rejected("day 3")
}

test "a batch reads back exactly, so it can be accepted again" (
  price: F64,
  time: Moment,
  id: Text,
) {
  if not (price.abs() <= 1e100) { return }  // A profiler refuses these.
  batch = Batch { id, time, period: id, profile: sample(price) }
  var history = History()
  history.accept(batch)
  var loaded = json.decode<History>(json.encode(history))
  loaded.accept(batch)
  expect loaded.is_accepted(id)
}

test "a history that breaks the rules isn't read" {
  (good, bad) = each(
    (`"rejected":["day 3"]`, `"rejected":["day 2"]`),
    (`"id":"day 2"`, `"id":"day 3"`),
    (`"rows":3`, `"rows":4`),
    (`"blanks":2`, `"blanks":4`),
    (`"north":2`, `"north":1`),
    (`"low":0.1`, `"low":50`),
  )

  expect saved().contains(good)
  expect json.decode<History>(saved().replace(good, bad)) fails _
}

test "a report can be sent as JSON" {
  sized = Profile { rows: 100, fields: Map() }
  expect json.encode(judged(Profile { ..sized, rows: 7 }, List.filled(6, sized)).findings)
    == `[{"kind":"odd_volume","rows":7,"usual":{"median":100,"low":90,"high":110}}]`
}

test "times that are distant or finely divided are saved too" {
  time = Moment.epoch() + each(1us, 24h * 365 * 17_000, 24h * 365 * -17_000)
  var history = History()
  history.accept(Batch { id: "a", time, period: "any", profile: sample(1.0) })
  var loaded = json.decode<History>(json.encode(history))
  loaded.accept(Batch { id: "a", time, period: "any", profile: sample(1.0) })
  expect loaded.is_accepted("a")
}
