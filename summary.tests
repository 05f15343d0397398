expect summarize([]) is none

expect summarize([2.0, 4.0, 4.0, 4.0, 5.0, 5.0, 7.0, 9.0]) is some(found)
  and (found.count, found.low, found.high, found.mean) == (8, 2.0, 9.0, 5.0)
  and found.deviation.is_near(2.0, 1e-12)

test "equal values have exactly that mean, however many there are" {
  expect summarize(List<Number>.filled(each(1..50), 0.1))?.mean == 0.1
}

test "huge and tiny values keep their deviation" {
  size: Number = each(1e100, 1e-300)
  expect summarize([-size, size])?.deviation == size
}

test "any numbers can be summarized, in either order" (values: List<Number>) {
  expect summarize(values) == summarize(values.reversed())
  expect (summarize(values)?.count else 0) == values.size
}

test "only a finite number of a workable size is read" {
  expect read_number(" -1.5e3 ") == -1500.0
  expect read_number("-0")?.bits() == 0
  expect read_number(each("nan", "inf", "1e101", "1,5", "$3")) is none
}

test "the middle half of the magnitudes leaves out zeros, signs and a few wild values" {
  expect summarize([0.0, -7.0, 1e-9, 0.0, 3.0, -1e9, 5.0])?.magnitudes
    == Magnitudes { count: 5, low: 3.0, high: 7.0 }
  expect summarize([0.0, 0.0]) is some(zeros) and zeros.magnitudes is none
}
