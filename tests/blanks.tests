import oddbatch { Profile, Schema }
import ./feeds { column, judged, sentences }

fn notes(blanks: Int, rows: Int = 1000, schema: Schema = Schema { texts: ["note"] }) -> Profile {
  column(schema, "note", [("", blanks), ("a", rows - blanks)])
}

fn past(blanks: [Int]) -> List<Profile> { blanks.map(count => notes(count)) }

test "many more blanks, or many fewer, are unusual" {
  usual = past([95, 100, 100, 100, 105, 110])
  expect judged(notes(120), usual).verdict == :normal
  expect judged(notes(0), usual).verdict == :unusual
  expect sentences(judged(notes(403), usual))
    == ["note is blank in 403 of 1000 rows, where 57 to 156 is usual"]
}

test "blanks are judged as a share of the batch" {
  report = judged(notes(300, rows: 3000), past([95, 100, 100, 100, 105, 110]))
  expect report.findings is [:odd_volume(_)]
}

test "a field that's mostly blank can't lose its few values unnoticed" {
  sparse = past([960, 965, 955, 960, 970, 950])
  expect judged(notes(968), sparse).verdict == :normal
  expect judged(notes(1000), sparse).findings is [:odd_blanks(_)]
}

test "a tiny batch may have a blank, but not lose a whole field" {
  tiny = List.filled(6, notes(0, rows: 4))
  expect judged(notes(1, rows: 4), tiny).verdict == :normal
  expect judged(notes(4, rows: 4), tiny).findings is [:odd_blanks(_)]
}

test "an empty batch isn't judged by its blanks" {
  expect judged(notes(0, rows: 0), past([100; 6])).findings is [:odd_volume(_)]
}

test "a field with too little history leaves the batch undecided" {
  without = each(
    notes(0, schema: Schema {}),
    notes(0, schema: Schema { categories: ["note"] }),
    notes(0, rows: 0),
  )

  short = past([0; 5]) + [without]
  report = judged(notes(0), short)
  expect report.verdict == :undecided and report.unjudged == ["note"]

  // That doesn't hold back a finding about the rest of the batch.
  expect judged(notes(0, rows: 10), short).verdict == :unusual
}

test "a tiny batch may lose a whole field that has been blank before" {
  tiny = List.filled(5, notes(0, rows: 4)) + [notes(1, rows: 4)]
  expect judged(notes(4, rows: 4), tiny).verdict == :normal
}

test "a small batch's blanks are allowed what chance would do, however large the others were" {
  large = [1960, 2000, 2000, 2000, 2000, 2040].map(count => notes(count, rows: 10_000))
  expect judged(notes(14, rows: 100), large).findings is [:odd_volume(_)]
}

test "a field that's mostly filled can't be lost whole, however erratic its blanks are" {
  schema = each(Schema { texts: ["note"] }, Schema { numbers: ["note"] })
  usual = [50, 200, 100, 300, 20, 150].map(blanks => column(schema, "note", [
    ("", blanks),
    ("1", 1000 - blanks),
  ]))
  expect sentences(judged(notes(1000, schema: schema), usual))
    == ["note is blank in 1000 of 1000 rows, where 0 to 999 is usual"]
}

type Filled = Int where 10 <= it <= 300

test "no field that always had ten values can lose them all and be normal" (filled: [Filled; 6]) {
  schema =
    each(Schema { texts: ["note"] }, Schema { numbers: ["note"] }, Schema { categories: ["note"] })

  usual = filled.map(count => column(schema, "note", [("", 300 - count), ("1", count)]))
  expect judged(notes(300, 300, schema), usual).findings.any(finding => finding is :odd_blanks(_))
}

test "a field may be wholly blank if its values are only a handful, or it has been before" {
  blanks = each([991, 991, 991, 991, 990, 992], [50, 200, 100, 300, 20, 1000])
  expect judged(notes(1000), past(blanks)).verdict == :normal
}

test "a few rows can't have a fraction of a blank, even where blanks are steady" {
  expect sentences(judged(notes(each(0, 1), rows: 3), past([100; 6])))
    == ["the batch has 3 rows, where 900 to 1100 is usual"]
}
