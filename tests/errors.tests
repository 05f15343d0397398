// The sentence for each error.

import oddbatch { Batch, History, Schema, profile_of }
import ./feeds { Rows }

const schema = Schema { groups: ["region"], numbers: ["amount"] }
const header: List<Text> = ["region", "amount"]

fn refusal_of(given: Schema, columns: [Text], rows: Rows = []) -> Text {
  _ = profile_of(given, columns, rows) catch e { return "{e}" }
  "it wasn't refused"
}

test "a header's error names the column" {
  expect refusal_of(Schema { ..schema, texts: ["region"] }, header)
    == "the schema lists region twice"
  expect refusal_of(schema, ["region"]) == "there's no column called amount"
  expect refusal_of(schema, header + ["amount"]) == "more than one column is called amount"
}

test "a row's error says what's wrong with it" {
  expect refusal_of(schema, header, [["north", "10", "x"]])
    == "a row has 3 cells, and the header has 2"
  expect refusal_of(schema, header, [["north", "ten"]])
    == "amount in row 1 isn't a number within ±1e+100"
}

fn accepting(edit history: History, amount: Text) -> Text {
  profile = profile_of(schema, header, [["north", amount]])
  history.accept(Batch { id: "d1", time: Moment.epoch(), period: "any", profile }) catch e {
    return "{e}"
  }

  "it was accepted"
}

test "a batch's error says why its id can't be used" {
  var history = History()
  expect accepting(edit history, "10") == "it was accepted"
  expect accepting(edit history, "20") == "a different batch has already been accepted as d1"
  history.reject("d1")
  expect accepting(edit history, "10") == "batch d1 was rejected, so a corrected one needs a new id"
}
