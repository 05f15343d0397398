// Helpers that make nights of orders, for the tests of repeats and copies.

import oddbatch { Batch, History, Report, Schema, judge, profile_of }
import ./feeds { Rows }

pub const keyed = Schema { groups: ["region"], numbers: ["amount"], key: ["order"] }
pub const header: List<Text> = ["order", "region", "amount"]

// Each row has an order that no other night or region has.
pub fn fresh_in(region: Str, day: Int, rows: Int = 100) -> Rows {
  List.filled_by(rows, at => ["{day} {region} {at}", region, if at % 2 == 0 { "19" } else { "21" }])
}

pub fn fresh(day: Int) -> Rows { fresh_in("north", day) + fresh_in("south", day) }

// The rows of b1 to b7.
pub fn fresh_week() -> List<Rows> { List.filled_by(7, at => fresh(at + 1)) }

// Gives the first rows these orders.
pub fn with_orders(take rows: Rows, orders: [Text]) -> Rows {
  var changed = rows
  for at, order in orders { changed[at][0] = order }
  changed
}

// Gives the rows these two amounts by turns.
pub fn with_amounts(rows: Rows, first: Str, second: Str) -> Rows {
  List.filled_by(rows.size, at => [
    rows[at][0],
    rows[at][1],
    if at % 2 == 0 { first } else { second },
  ])
}

pub fn padded(day: Int) -> Rows { with_amounts(fresh(day), "19.50", "21.00") }

pub fn order_batch(
  day: Int,
  rows: Rows,
  schema: Schema = keyed,
  columns: [Text] = header,
) -> Batch {
  profile = profile_of(schema, columns, rows)
  Batch { id: "b{day}", time: Moment.epoch() + 24h * day, period: "any", profile }
}

// Accepts them as b1, b2 and so on.
pub fn accepted(nights: [Rows], schema: Schema = keyed, columns: [Text] = header) -> History {
  var history = History()
  for at, rows in nights { history.accept(order_batch(at + 1, rows, schema, columns)) }
  history
}

pub fn judged_after(nights: [Rows], rows: Rows) -> Report {
  judge(accepted(nights), order_batch(nights.size + 1, rows))
}

// The sentences of a report whose one finding is a copy of a whole fresh night.
pub fn copy_of(original: Str) -> List<Text> {
  ["the batch is a copy of {original}, with the same 200 rows"]
}
