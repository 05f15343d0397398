// A report on a batch that has many things wrong with it.

import oddbatch { Profile, Schema, profile_of }
import ./feeds { Rows, judged, sentences }
import ./orders { fresh, fresh_in, header, keyed, with_amounts, with_orders }

// `note_at` gives the note of each row, by its position.
fn with_notes(rows: Rows, note_at: fn(Int) -> Text) -> Profile {
  noted: Rows = List.filled_by(rows.size, at => rows[at] + [note_at(at)])
  profile_of(Schema { ..keyed, texts: ["note"] }, header + ["note"], noted)
}

test "findings come in order: the volume's, each field's and then the key's" {
  past = List.filled_by(12, day => with_notes(fresh(day), at => "n{at % 100}"))
  rows = with_orders(with_amounts(fresh_in("north", 12), "39", "41"), ["k1", "k1"])
  expect sentences(judged(with_notes(rows, at => if at < 50 { "" } else { "x" }), past)) == [
    "the batch has 100 rows, where 180 to 220 is usual",
    "note is blank in 50 of 100 rows, where 0 to 10 is usual",
    `note is frozen at "x", in all 50 rows that have a value`,
    `region is frozen at "north", in all 100 rows that have a value`,
    `region "south" has vanished: it was in 12 of 12 earlier batches, typically in 100 of their rows`,
    "amount averages 40 in 100 rows, where 19.5 to 20.5 is usual: its values shifted within groups; "
      + `"north" averages 40 in 100 rows, where 19.5 to 20.5 is usual`,
    "amount runs from 39 to 41, where 17 to 23 is usual",
    `order has 1 repeat in 100 rows, where 0 is usual: 1 key recurs; "k1" is in 2 rows`,
  ]
}
