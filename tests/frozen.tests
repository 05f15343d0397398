import oddbatch { Profile, Schema, Verdict }
import ./feeds { column, judged, sentences }

const as_text = Schema { texts: ["code"] }
const as_number = Schema { numbers: ["code"] }
const as_category = Schema { categories: ["code"] }

fn frozen(today: Profile, usual: Profile) -> List<Text> {
  report = judged(today, List.filled(6, usual))
  report.findings.filter(finding => finding is :frozen_field(_)).map(finding => "{finding}")
}

test "a field of any kind is frozen if it stops varying" {
  schema = each(as_text, as_number, as_category)
  usual = column(schema, "code", [("1", 30), ("2", 40), ("3", 30), ("", 5)])
  expect frozen(column(schema, "code", [("2", 99), ("", 6)]), usual)
    == [`code is frozen at "2", in all 99 rows that have a value`]
  expect frozen(column(schema, "code", [("2", 98), ("1", 1)]), usual) == []
  expect frozen(column(schema, "code", [("", 105)]), usual) == []
}

test "a number is the same value however it's spelled" {
  usual = column(as_number, "code", [("1", 50), ("2", 50)])
  expect frozen(column(as_number, "code", [("2.0", 50), ("+2", 50)]), usual)
    == [`code is frozen at "2", in all 100 rows that have a value`]
}

test "a field that's always or nearly always constant isn't frozen" {
  schema = each(as_text, as_number, as_category)
  usual = column(schema, "code", [("1", each(0, 1)), ("2", 200), ("3", each(0, 2))])
  expect frozen(column(schema, "code", [("2", 200)]), usual) == []
}

test "a field that's constant in each batch may change between them" {
  past = List.filled_by(6, day => column(as_text, "code", [("run {day}", 100)]))
  expect judged(column(as_text, "code", [("run 6", 100)]), past).verdict == :normal
}

test "even a tiny batch can't have the same id throughout" {
  usual = column(as_text, "code", [("a", 1), ("b", 1), ("c", 1)])
  expect sentences(judged(column(as_text, "code", [("a", 3)]), List.filled(6, usual)))
    == [`code is frozen at "a", in all 3 rows that have a value`]
}

test "two ids that are alike may be chance" {
  usual = column(as_text, "code", [("a", 1), ("b", 1), ("c", 1)])
  expect frozen(column(as_text, "code", [("a", 2)]), usual) == []
}

test "a field that always varies is frozen, however erratic it is" {
  past = [15, 200, 40, 400, 12, 300].map(others => column(as_text, "code", [
    ("a", 1000 - others),
    ("b", others),
  ]))
  expect judged(column(as_text, "code", [("a", 1000)]), past).findings is [:frozen_field(_)]
}

test "it takes six batches with values to say that a field usually varies" {
  (varied, blank) =
    (column(as_text, "code", [("a", 50), ("b", 50)]), column(as_text, "code", [("", 100)]))
  today = column(as_text, "code", [("a", 100)])
  expect judged(today, List.filled(6, varied) + [blank]).findings is [:frozen_field(_)]
  expect judged(today, List.filled(5, varied) + [blank]).findings == []
}

test "one row isn't frozen, even in a feed that always has the same size" {
  usual = column(as_text, "code", List.filled_by(1000, at => ("id {at}", 1)))
  expect frozen(column(as_text, "code", [("id 0", 1)]), usual) == []
}

test "a field that has varied isn't normal with one value, just because its history is short" {
  (varied, blank) =
    (column(as_text, "code", [("a", 50), ("b", 50)]), column(as_text, "code", [("", 100)]))
  report = judged(column(as_text, "code", [("a", 100)]), List.filled(5, varied) + [blank])
  expect report.verdict == :undecided and report.unjudged == ["code"]
}

test "a field that's usually blank isn't held back by two comments, or by a flag" {
  (before, count, verdict) = each(
    (("b", 1), 2, Verdict.normal),
    (("b", 1), 3, Verdict.undecided),
    (("a", 1), 3, Verdict.normal),
  )

  past = List.filled(5, column(as_text, "code", [("", 100)]))
    + [column(as_text, "code", [("", 98), ("a", 1), before])]
  expect judged(column(as_text, "code", [("", 100 - count), ("a", count)]), past).verdict == verdict
}
