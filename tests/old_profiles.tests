// Histories that were saved when numbers were only compared as they're spelled.

import json
import oddbatch { History, judge }
import ./feeds { Rows, sentences }
import ./orders { accepted, fresh, fresh_in, order_batch, padded, with_amounts }

// What that release saved for `order_batch(0, padded(0))`.
const old_text = `{"accepted":{"b0":{"id":"b0","time":"1970-01-01T00:00:00.000Z","period":"any","profile":{"rows":200,"fields":{"region":{"blanks":0,"commonest":100,"values":{"categories":{"north":100,"south":100}}},"amount":{"blanks":0,"commonest":100,"values":{"numbers":{"all":{"count":200,"low":19.5,"high":21,"mean":20.25,"deviation":0.75},"grouped_by":["region"],"groups":[[["north"],{"count":100,"low":19.5,"high":21,"mean":20.25,"deviation":0.75}],[["south"],{"count":100,"low":19.5,"high":21,"mean":20.25,"deviation":0.75}]]}}}},"records":{"schema":{"groups":["region"],"categories":[],"numbers":["amount"],"texts":[],"key":["order"]},"repeats":{"count":0,"recurring":0,"commonest":[]},"whole":{"rows":200,"hash_sum":"1893228388136180975174"},"groups":[[["north"],{"rows":100,"hash_sum":"916220138428118390291"}],[["south"],{"rows":100,"hash_sum":"977008249708062584883"}]]}}}},"rejected":[]}`

fn old_night_and_a_new_week() -> History {
  var history = json.decode<History>(old_text)
  for day in 1..=7 { history.accept(order_batch(day, padded(day))) }
  history
}

test "a batch or a group that's sent again as it was is a copy of an old one" {
  history = json.decode<History>(json.encode(old_night_and_a_new_week()))
  expect sentences(judge(history, order_batch(8, padded(0))))
    == ["the batch is a copy of b0, with the same 200 rows"]

  rows = with_amounts(fresh_in("north", 0) + fresh_in("south", 8), "19.50", "21.00")
  expect sentences(judge(history, order_batch(8, rows)))
    == [`"north" is a copy from b0, with the same 100 rows`]
}

test "an old batch can be profiled and accepted again, which changes nothing" {
  var history = json.decode<History>(old_text)
  history.accept(order_batch(0, padded(0)))
  expect json.encode(history) == old_text

  other = each(padded(1), with_amounts(padded(0), "19.5", "21"))
  expect history.accept(order_batch(0, other)) fails :id_in_use("b0")
}

// Accepts them as b1, b2 and so on, as that release did. It saved all but the sums by value.
fn old_history(nights: [Rows]) -> History {
  pieces = json.encode(accepted(nights)).split_text(`,"value_sum":"`).list()
  rest = pieces[1..].map(piece => piece.cut('"').1 else panic("a sum ends with a quote"))
  json.decode<History>(pieces[0] + rest.join(""))
}

test "a batch that's accepted already can come again with its old profile" {
  var history = accepted([padded(1)])
  history.accept(old_history([padded(1)]).baseline(order_batch(2, []), 1)[0])
  expect json.encode(history) == json.encode(accepted([padded(1)]))
}

test "a respelled copy of an old batch is only found if that had its numbers in their shortest form" {
  history = old_history([1, 2, 3, 4, 5, 6].map(padded) + [with_amounts(fresh(7), "19.5", "21")])
  expect sentences(judge(history, order_batch(8, padded(7))))
    == ["the batch is a copy of b7, with the same 200 rows"]
  expect judge(history, order_batch(8, with_amounts(padded(7), "19.51", "21.00"))).verdict
    == :normal
  expect judge(history, order_batch(8, with_amounts(padded(6), "19.5", "21"))).verdict == :normal
}

test "a feed stands still across old and new batches" {
  var history = old_history([1, 2, 3, 4, 5, 5].map(padded))
  expect judge(history, order_batch(7, padded(5))).findings is [:copied_batch(_)]
  history.accept(order_batch(7, padded(5)))
  expect judge(
    history,
    order_batch(8, each(padded(5), with_amounts(padded(5), "19.5", "21"))),
  ).verdict == :normal
}
