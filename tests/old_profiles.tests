// Histories that earlier releases saved, in each of the forms that old_profiles.stet lists.

import json
import oddbatch { History, Schema, judge }
import ./amounts { both_at, from_runs, named, with_a_rise }
import ./feeds { Rows, batch_on, history_of, sentences }
import ./orders { accepted, fresh, fresh_in, fresh_week, keyed, order_batch, padded, with_amounts }

// 1. From before keys.

// A fresh night of orders, as it was saved before a schema could have a key.
const profile_before_keys = `{"rows":200,"fields":{"region":{"blanks":0,"commonest":100,"values":{"categories":{"north":100,"south":100}}},"amount":{"blanks":0,"commonest":100,"values":{"numbers":{"all":{"count":200,"low":19,"high":21,"mean":20,"deviation":1},"grouped_by":["region"],"groups":[[["north"],{"count":100,"low":19,"high":21,"mean":20,"deviation":1}],[["south"],{"count":100,"low":19,"high":21,"mean":20,"deviation":1}]]}}}}}`

fn saved_before_keys() -> Text {
  batches: List<Text> = List.filled_by(7, at => {
    id = "\"b{at + 1}\""
    time = "\"1970-01-0{at + 2}T00:00:00.000Z\""
    head = `{"id":` + id + `,"time":` + time + `,"period":"any","profile":`
    id + ":" + head + profile_before_keys + "}"
  })

  `{"accepted":{` + batches.join(",") + `},"rejected":[]}`
}

test "a history from before there were keys still opens, and leaves a key unjudged" {
  history = json.decode<History>(saved_before_keys())
  keyless = Schema { ..keyed, key: [] }
  expect saved_without_magnitudes(accepted(fresh_week(), keyless)) == saved_before_keys()
  expect judge(history, order_batch(8, fresh(7), keyless)).verdict == :normal
  report = judge(history, order_batch(8, fresh(7)))
  expect (report.verdict, report.findings, report.unjudged) == (:undecided, [], ["order"])
}

// 2. From before sums by value.

// What a release without them saved for `order_batch(0, padded(0))`.
const saved_before_value_sums = `{"accepted":{"b0":{"id":"b0","time":"1970-01-01T00:00:00.000Z","period":"any","profile":{"rows":200,"fields":{"region":{"blanks":0,"commonest":100,"values":{"categories":{"north":100,"south":100}}},"amount":{"blanks":0,"commonest":100,"values":{"numbers":{"all":{"count":200,"low":19.5,"high":21,"mean":20.25,"deviation":0.75},"grouped_by":["region"],"groups":[[["north"],{"count":100,"low":19.5,"high":21,"mean":20.25,"deviation":0.75}],[["south"],{"count":100,"low":19.5,"high":21,"mean":20.25,"deviation":0.75}]]}}}},"records":{"schema":{"groups":["region"],"categories":[],"numbers":["amount"],"texts":[],"key":["order"]},"repeats":{"count":0,"recurring":0,"commonest":[]},"whole":{"rows":200,"hash_sum":"1893228388136180975174"},"groups":[[["north"],{"rows":100,"hash_sum":"916220138428118390291"}],[["south"],{"rows":100,"hash_sum":"977008249708062584883"}]]}}}},"rejected":[]}`

fn old_night_and_a_new_week() -> History {
  var history = json.decode<History>(saved_before_value_sums)
  for day in 1..=7 { history.accept(order_batch(day, padded(day))) }
  history
}

test "a batch or a group that's sent again as it was is a copy of an old one" {
  history = json.decode<History>(json.encode(old_night_and_a_new_week()))
  expect sentences(judge(history, order_batch(8, padded(0))))
    == ["the batch is a copy of b0, with the same 200 rows"]

  rows = with_amounts(fresh_in("north", 0) + fresh_in("south", 8), "19.50", "21.00")
  expect sentences(judge(history, order_batch(8, rows)))
    == [`"north" is a copy from b0, with the same 100 rows`]
}

test "an old batch can be profiled and accepted again, which changes nothing" {
  var history = json.decode<History>(saved_before_value_sums)
  history.accept(order_batch(0, padded(0)))
  expect json.encode(history) == saved_before_value_sums

  other = each(padded(1), with_amounts(padded(0), "19.5", "21"))
  expect history.accept(order_batch(0, other)) fails :id_in_use("b0")
}

// Accepts them as b1, b2 and so on, and drops their sums by value.
fn history_before_value_sums(nights: [Rows]) -> History {
  pieces = json.encode(accepted(nights)).split_text(`,"value_sum":"`).list()
  rest = pieces[1..].map(piece => piece.cut('"').1 else panic("a sum ends with a quote"))
  json.decode<History>(pieces[0] + rest.join(""))
}

test "a batch that's accepted already can come again with its old profile" {
  var history = accepted([padded(1)])
  history.accept(history_before_value_sums([padded(1)]).baseline(order_batch(2, []), 1)[0])
  expect json.encode(history) == json.encode(accepted([padded(1)]))
}

test "a respelled copy of an old batch is only found if that had its numbers in their shortest form" {
  history = history_before_value_sums(
    [1, 2, 3, 4, 5, 6].map(padded) + [with_amounts(fresh(7), "19.5", "21")]
  )
  expect sentences(judge(history, order_batch(8, padded(7))))
    == ["the batch is a copy of b7, with the same 200 rows"]
  expect judge(history, order_batch(8, with_amounts(padded(7), "19.51", "21.00"))).verdict
    == :normal
  expect judge(history, order_batch(8, with_amounts(padded(6), "19.5", "21"))).verdict == :normal
}

test "a feed stands still across old and new batches" {
  var history = history_before_value_sums([1, 2, 3, 4, 5, 5].map(padded))
  expect judge(history, order_batch(7, padded(5))).findings is [:copied_batch(_)]
  history.accept(order_batch(7, padded(5)))
  expect judge(
    history,
    order_batch(8, each(padded(5), with_amounts(padded(5), "19.5", "21"))),
  ).verdict == :normal
}

// 3. From before typical sizes.

// What a release that didn't keep magnitudes would have saved.
fn saved_without_magnitudes(history: History) -> Text {
  pieces = json.encode(history).split_text(`,"magnitudes":`).list()
  pieces[0]
    + pieces[1..].map(piece => piece.cut('}').1 else panic("they end with a brace")).join("")
}

test "a batch that was saved without magnitudes can be accepted again, which changes nothing" {
  schema = each(keyed, Schema { ..keyed, key: [] })
  saved = saved_without_magnitudes(accepted(fresh_week(), schema))
  var history = json.decode<History>(saved)
  history.accept(order_batch(3, fresh(3), schema))
  expect json.encode(history) == saved
  expect history.accept(
    order_batch(3, with_amounts(fresh(3), "18", "22"), schema)
  ) fails :id_in_use("b3")
}

test "a history that was saved without magnitudes finds a change of unit after six new batches" {
  var history = json.decode<History>(saved_without_magnitudes(history_of(with_a_rise())))
  expect judge(history, batch_on(12, from_runs(both_at(25.0, 27.0)))).verdict == :normal

  for day in 12..18 {
    history.accept(batch_on(day, from_runs(both_at(19.0, 21.0))))
  }

  expect named(judge(history, batch_on(18, from_runs(both_at(0.19, 0.21))))) == ["north", "south"]
}
