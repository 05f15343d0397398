// What a profiler makes of a key.

import json
import oddbatch { Profiler, RecurringKey, Repeats, Schema, profile_of }
import ./feeds { Rows, history_of }

const schema = Schema { key: ["order", "line"] }
const header: List<Text> = ["line", "order"]

fn repeats_in(rows: Rows) -> Repeats {
  profile_of(schema, header, rows).records?.repeats else panic("the schema has a key")
}

test "a key's columns are refused as a field would be" {
  expect Profiler(schema, ["order"]) fails :missing_column("line")
  expect Profiler(schema, ["order", "line", "order"]) fails :repeated_column("order")
  expect Profiler(Schema { key: ["order", "line", "order"] }, header) fails :listed_twice("order")
}

test "a key's column may also be watched, and is still compared as it's spelled" {
  watched = Schema { ..schema, numbers: ["line"], texts: ["order"] }
  profile = profile_of(watched, header, [["1", "a"], ["1.0", "a"], ["1", "A"], ["1", "a "]])
  expect profile.fields.keys() == ["order", "line"] and profile.records?.repeats.count == 0
}

test "keys are compared column by column" {
  expect repeats_in([["23", "1"], ["3", "12"], ["2", "31"], ["", "1"], ["1", ""]]).count == 0
  expect repeats_in([["23", "1"], ["23", "1"]]).count == 1
}

test "all blanks are alike, and a row whose key is wholly blank has no key" {
  expect repeats_in([["", "a"], [" \u{a0}", "a"], ["", ""], ["", ""], [" ", "\t"]])
    == Repeats { count: 1, recurring: 1, commonest: [RecurringKey { key: ["", "a"], rows: 2 }] }
}

test "three keys are kept, with most rows first and then in text order" {
  orders: List<Text> = ["k9", "k9", "k10", "k10", "lone", "k2", "k2", "z", "z", "z"]
  rows: Rows = orders.map(order => ["1", order])
  repeats = repeats_in(each(rows, rows.reversed()))
  expect (repeats.count, repeats.recurring) == (5, 4)
  expect repeats.commonest.map(each => "{each.key[1]} {each.rows}") == ["z 3", "k10 2", "k2 2"]

  saved = json.encode(history_of([profile_of(schema, header, rows)]))
  expect saved.contains("k10") and not saved.contains("k9") and not saved.contains("lone")
}

test "the key of a row that's refused isn't counted" {
  var profiler = Profiler(Schema { ..schema, numbers: ["price"] }, header + ["price"])
  profiler.add(["1", "a", "10"])
  before = profiler.profile()
  expect profiler.add(["1", "a", "ten"]) fails :bad_number(2, "price")
  expect profiler.profile() == before
}
