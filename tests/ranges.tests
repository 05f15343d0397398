import oddbatch { Profile, Schema }
import ./feeds { column, judged, sentences }

fn weights(counts: [(Text, Int)]) -> Profile { column(Schema { numbers: ["kg"] }, "kg", counts) }

fn with_one(value: Text) -> Profile { weights([("10", 500), ("30", 500), (value, 1)]) }

test "a single value far outside the range is reported" {
  past = List.filled(6, with_one("20"))
  expect judged(with_one(each("-10", "50")), past).verdict == :normal
  expect judged(with_one(each("-11", "51")), past).findings is [:odd_range(_)]
  expect sentences(judged(with_one("-9999"), past))
    == ["kg runs from -9999 to 30, where -10 to 50 is usual"]
}

test "a constant is only unusual if it changes" {
  past = List.filled_by(6, day => weights([("0.1", 100 + day)]))
  expect judged(weights([("0.1", 97)]), past).verdict == :normal
  expect judged(weights([("0.2", 97)]), past).findings is [:shifted_values(_), :odd_range(_)]
}

test "the range stretches from the furthest value that any baseline batch had" {
  past = List.filled(5, with_one("20")) + [with_one("100")]
  expect judged(with_one("260"), past).verdict == :normal
  expect judged(with_one("261"), past).findings is [:odd_range(_)]
}

test "where the extremes are erratic, a value has to be a surprise among them too" {
  past = List.filled_by(6, day => with_one("{30 + 10 * (day % 3)}"))
  expect judged(with_one("150"), past).verdict == :normal
  expect judged(with_one("152"), past).findings is [:odd_range(_)]
}
