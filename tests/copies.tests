// A batch that has the rows of another.

import oddbatch { Batch, Options, Schema, judge }
import ./feeds { Rows, sentences }
import ./orders {
  accepted, copy_of, fresh, fresh_week, judged_after, keyed, order_batch, with_orders,
}

test "a copy is found whatever its order, its other columns and its original's period" {
  var history = accepted([fresh(1), fresh(2)])
  history.accept(Batch { ..order_batch(3, fresh(3)), period: each("any", "another") })
  for day in 4..=7 { history.accept(order_batch(day, fresh(day))) }

  rows: Rows = fresh(3).reversed().map(row => [row[2], "unwatched", row[1], row[0]])
  batch = order_batch(8, rows, keyed, ["amount", "note", "region", "order"])
  report = judge(history, batch)
  expect report.verdict == :unusual and sentences(report) == copy_of("b3")

  history.reject("b3")
  expect judge(history, batch).verdict == :normal
}

test "a batch isn't a copy of itself or of a later one, but is of another at its own time" {
  var history = accepted(fresh_week())
  history.accept(order_batch(8, fresh(7)))
  b7 = order_batch(7, fresh(7))
  expect judge(history, b7).verdict == :normal
  expect sentences(judge(history, Batch { ..b7, id: each("again", "z") })) == copy_of("b7")
}

test "an original is found outside the window, until it's forgotten" {
  var history = accepted(fresh_week())
  options = Options { window: 6 }
  expect sentences(judge(history, order_batch(8, fresh(1)), options)) == copy_of("b1")
  history.forget_before(Moment.epoch() + 48h)
  expect judge(history, order_batch(8, fresh(1)), options).verdict == :normal
}

test "of several originals the latest is named, and of those the last by id" {
  var history = accepted(fresh_week())
  for (id, day) in [("z", 2), ("c", 5), ("d", 5), ("a", 5)] {
    history.accept(Batch { ..order_batch(day, fresh(2)), id, period: "another" })
  }

  expect sentences(judge(history, order_batch(8, fresh(2)))) == copy_of("d")
}

test "a copy needs the same schema, though its lists may be in any order" {
  columns: List<Text> = ["order", "region", "amount", "note", "till"]
  schema = Schema { ..keyed, texts: ["note", "till"] }
  week = fresh_week().map(rows => rows.map(row => row + [row[0], "a"]))
  history = accepted(week, schema, columns)
  reordered = Schema { ..schema, texts: ["till", "note"] }
  expect sentences(judge(history, order_batch(8, week[6], reordered, columns))) == copy_of("b7")

  other = each(keyed, Schema { ..schema, groups: [], categories: ["region"] })
  expect judge(history, order_batch(8, week[6], other, columns)).verdict == :normal
}

test "a copy has each row as many times, cell for cell, and all blanks are alike" {
  // Rows 0 and 2 have an amount of 19, and rows 1 and 3 of 21.
  week = fresh_week()[..6] + [with_orders(fresh(7), ["a", "", "a", "", "b", " "])]
  expect sentences(judged_after(week, with_orders(fresh(7), ["a", " ", "a", "\t", "b", ""])))
    == copy_of("b7")
  expect judged_after(week, with_orders(fresh(7), ["a", "", "b", "", "b", ""])).findings
    .all(finding => finding is not :copied_batch(_))

  var respelled = copy week[6]
  respelled[0][2] = "19.0"
  expect sentences(judged_after(week, respelled)) == copy_of("b7")
}

test "a batch with another's orders and regions, but other amounts, is normal" {
  swapped: Rows = fresh(7).map(row => [row[0], row[1], if row[2] == "19" { "21" } else { "19" }])
  expect judged_after(fresh_week(), swapped).verdict == :normal
}

test "a copy is excused once two baseline batches were copies" {
  expect sentences(judged_after([1, 2, 3, 4, 5, 6, 6].map(fresh), fresh(6))) == copy_of("b7")
  expect judged_after([1, 2, 3, 4, 5, 5, 5].map(fresh), fresh(each(5, 2))).verdict == :normal
}

test "batches at one time, or that are empty, don't excuse a copy" {
  var history = accepted(fresh_week() + [[], [], []])
  for id in ["a", "b"] { history.accept(Batch { ..order_batch(7, fresh(7)), id }) }
  expect sentences(judge(history, order_batch(11, fresh(7)))) == copy_of("b7")
}

test "an excuse may rest on an original outside the baseline, but not on one that was rejected" {
  var history = accepted([1, 2, 3, 4, 5, 0, 0].map(fresh))
  history.accept(Batch { ..order_batch(0, fresh(0)), period: "another" })
  expect judge(history, order_batch(8, fresh(0))).verdict == :normal
  history.reject("b0")
  expect sentences(judge(history, order_batch(8, fresh(0)))) == copy_of("b7")
}

test "a copy's repeats are still reported, whether or not it's excused" {
  doubled = with_orders(fresh(0), ["k", "k"])
  is_excused = each(false, true)
  var history = accepted(if is_excused { [1, 2, 3, 4, 5, 5, 5].map(fresh) } else { fresh_week() })
  history.accept(Batch { ..order_batch(0, doubled), period: "another" })
  findings = judge(history, order_batch(8, doubled)).findings
  expect if is_excused {
    findings is [:repeated_keys(_)]
  } else {
    findings is [:repeated_keys(_), :copied_batch(_)]
  }
}

test "with too few batches, a copy is undecided" {
  report = judged_after(fresh_week()[..5], fresh(5))
  expect report.verdict == :undecided and report.findings.is_empty()
}
