import oddbatch { Cause, Finding, Profile, Schema, Shift, profile_of }
import ./channels { by_channel, sales, ungrouped }
import ./feeds { Rows, judged, sentences, shift_in }

fn two(web: (Int, Int), shop: (Int, Int), schema: Schema = by_channel) -> Profile {
  sales([("web", web.0, web.1), ("shop", shop.0, shop.1)], schema)
}

// The mean price is 60.
fn usual(schema: Schema = by_channel) -> List<Profile> {
  List.filled(6, two((500, 20), (500, 100), schema))
}

fn is_split(shift: Shift, within: F64, mix: F64, unexplained: F64) -> Bool {
  shift.within.is_near(within, 1e-9)
    and shift.mix.is_near(mix, 1e-9)
    and shift.unexplained.is_near(unexplained, 1e-9)
}

test "a batch like the others has no shift" {
  expect judged(two((500, 20), (500, 100)), usual()).verdict == :normal
}

test "a shift within a group is real, and the group is named" {
  report = judged(two((500, 40), (500, 100)), usual())
  expect shift_in(report) is some(shift)
    and shift.cause == :within_groups
    and is_split(shift, 10.0, 0.0, 0.0)
  expect sentences(report) == [
    "price averages 70 in 1000 rows, where 53.7 to 66.3 is usual: its values shifted within groups; "
      + `"web" averages 40 in 500 rows, where 19.541 to 20.459 is usual`,
  ]
}

test "a mean that moves with the mix only appears to shift" {
  expect shift_in(judged(two((800, 20), (200, 100)), usual())) is some(shift)
    and shift.cause == :mix
    and shift.groups.is_empty()
    and is_split(shift, 0.0, -24.0, 0.0)
}

test "a vanished group changes the mix" {
  expect shift_in(judged(two((500, 20), (0, 100)), usual()))?.cause == :mix
}

test "every group's prices rise, while the overall mean falls or stays put" {
  (web_rows, mix) = each((800, -24.0), (600, -8.0))
  expect shift_in(judged(two((web_rows, 28), (1000 - web_rows, 108)), usual())) is some(shift)
    and shift.cause == :both
    and is_split(shift, 8.0, mix, 0.0)
    and shift.groups.map(group => (group.group[0], group.count))
      == [("shop", 1000 - web_rows), ("web", web_rows)]
}

test "shifts that cancel out are still found" {
  expect shift_in(judged(two((500, 30), (500, 90)), usual())) is some(shift)
    and shift.cause == :within_groups
    and shift.mean == 60.0
    and shift.groups.size == 2
}

test "groups that are too small to judge alone are judged together" {
  before = sales(List.filled_by(100, store => ("s{store}", 2, store)))
  after = sales(List.filled_by(100, store => ("s{store}", 2, store + 5)))
  expect shift_in(judged(after, List.filled(6, before))) is some(shift)
    and shift.cause == :within_groups
    and shift.groups.is_empty()
    and is_split(shift, 5.0, 0.0, 0.0)
}

const too_little_history = "it shifted, and there's too little history of its groups to say why"

test "a shift in a group with no history isn't excused as a change of mix" {
  renamed = sales([("web", 500, 20), ("SHOP", 500, 10_000)])
  expect shift_in(judged(renamed, usual())) is some(shift)
    and shift.cause == :unknown
    and is_split(shift, 0.0, -20.0, 4970.0)
    and explanation(shift) == too_little_history
}

test "the cause is unknown without groups, or without a history of them" {
  today = two((800, 20), (200, 100), each(ungrouped, by_channel))
  expect shift_in(judged(today, usual(ungrouped))) is some(shift)
    and shift.cause == :unknown
    and explanation(shift) == too_little_history
}

test "one wild value isn't a shift" {
  expect shift_in(
    judged(sales([("web", 500, 20), ("shop", 500, 100), ("web", 1, 1_000_000)]), usual())
  ) is none
}

test "numbers in a field that has been blank can't be judged yet" {
  blank = profile_of(by_channel, ["channel", "price"], [["web", ""], ["web", ""]])
  expect judged(blank, List.filled(6, blank)).verdict == :normal
  report = judged(sales([("web", 2, 20)]), List.filled(6, blank))
  expect report.verdict == :undecided and report.unjudged == ["price"]
}

test "what's usual comes from the baseline, and not from the broken batch" {
  expect shift_in(judged(two((500, each(40, 40_000)), (500, 100)), usual())) is some(shift)
    and shift.usual.low.round() == 54.0
    and shift.usual.high.round() == 66.0
}

test "wild values that move the mean aren't hidden by a larger change of mix" {
  today = sales([("web", 100, 20), ("shop", 895, 100), ("shop", 5, 2000)])
  expect shift_in(judged(today, usual()))?.cause == :both
}

// Each region is given as its number of rows and its mean price. Half of its prices are 1 below
// that, and half are 1 above.
fn regions(north: (Int, Int), south: (Int, Int)) -> Profile {
  sales([("north", north.0, north.1), ("south", south.0, south.1)], spread: 1)
}

// Judges a night against six whose prices wander by 5%, which is too noisy to be sure of much.
fn noisy_shift(north: (Int, Int), south: (Int, Int)) -> Shift {
  past = List.filled_by(6, day => regions((100, 19 + day % 3), (100, 76 + 4 * (day % 3))))
  shift_in(judged(regions(north, south), past)) else panic("the mean has shifted")
}

// The part of a finding's sentence that follows its figures.
fn explanation(shift: Shift) -> Text {
  "{Finding.shifted_values(shift)}".cut_text(": ").1 else panic("a shift is explained")
}

const may_have_shifted =
  "the mix of groups changed, and the values may have shifted within groups too"

test "prices that fell by 40% in every region don't only appear to have" {
  shift = noisy_shift((160, 12), (40, 48))
  expect shift.cause == :unknown
  expect shift.mean.is_near(19.2, 1e-9) and is_split(shift, -12.8, -18.0, 0.0)
  expect explanation(shift) == may_have_shifted
}

test "the mix is only the cause if the part within groups is at most a quarter of it" {
  (north, south, within, mix, cause) = each(
    ((180, 15), (20, 60), -6.5, -24.0, Cause.unknown),
    ((180, 16), (20, 60), -5.6, -24.0, Cause.mix),
    ((196, 19), (4, 76), -1.06, -28.8, Cause.mix),
  )

  shift = noisy_shift(north, south)
  expect shift.cause == cause and is_split(shift, within, mix, 0.0)
}

test "a fall that stands out from the noise is within groups" {
  shift = noisy_shift((100, 8), (100, 32))
  expect shift.cause == :within_groups
  expect shift.groups.map(each => each.group[0]) == ["north", "south"]
}

test "the limit ignores signs, and exactly a quarter is within it" {
  // The mix takes the mean from 50 to 26 or 74.
  north_rows = each(180, 20)
  (step, cause) = each((6, Cause.mix), (-6, Cause.mix), (7, Cause.unknown), (-7, Cause.unknown))
  past = List.filled_by(6, day => regions((100, 19 + day % 3), (100, 79 + day % 3)))
  today = regions((north_rows, 20 + step), (200 - north_rows, 80 + step))
  expect shift_in(judged(today, past))?.cause == cause
}

test "a few rows from a new region aren't blamed for the doubt" {
  past = List.filled_by(6, day => two((100, 19 + day % 3), (100, 76 + 4 * (day % 3))))
  today = sales([("web", 160, 12), ("shop", 40, 48), ("kiosk", 2, 30)])
  expect shift_in(judged(today, past)) is some(shift)
    and shift.unexplained != 0.0
    and explanation(shift) == may_have_shifted
}

test "the sentence only excuses a shift if its cause is the mix" {
  (web, shop, sentence) = each(
    (
      (800, 20),
      (200, 100),
      "price averages 36 in 1000 rows, where 53.7 to 66.3 is usual: it only appears to have shifted, because the mix of groups changed",
    ),
    (
      (800, 28),
      (200, 108),
      "price averages 44 in 1000 rows, where 53.7 to 66.3 is usual: its values shifted within groups, and the mix of groups changed too; "
        + `"shop" averages 108 in 200 rows, where 99.27 to 100.73 is usual; `
        + `"web" averages 28 in 800 rows, where 19.541 to 20.459 is usual`,
    ),
  )

  expect sentences(judged(two(web, shop), usual())).has(sentence)
}

test "a change that's mostly within groups is put down to them, even if it's no surprise there" {
  shift = noisy_shift((120, 9), (80, 39))
  expect shift.cause == :within_groups and shift.groups.is_empty()
  expect is_split(shift, -23.0, -6.0, 0.0)
}

test "a new group leaves the cause unknown if its part is a surprise, or is the largest" {
  (web_rows, kiosk_price, mix, unexplained) = each((800, 160, -28.0, 10.0), (490, 10, -3.2, -5.0))
  today = sales([("web", web_rows, 20), ("shop", 900 - web_rows, 100), ("kiosk", 100, kiosk_price)])
  expect shift_in(judged(today, usual())) is some(shift)
    and shift.cause == :unknown
    and is_split(shift, 0.0, mix, unexplained)
    and explanation(shift) == too_little_history
}

test "a group is named once it has ten values, and six batches of history" {
  (rows, batches) = (each(9, 10), each(5, 6))
  past = List.filled_by(6, day => two((500, 20), (if day < batches { 10 } else { 0 }, 100)))
  named = shift_in(judged(two((500, 20), (rows, 200)), past))?.groups else []
  expect named.map(each => each.group[0]) == if rows == 10 and batches == 6 { ["shop"] } else { [] }
}

test "groups aren't compared with those of another field that has the same labels" {
  rows: Rows = List.filled_by(1000, row => if row < 800 { ["web", "20"] } else { ["shop", "100"] })
  today = profile_of(Schema { groups: ["source"], numbers: ["price"] }, ["source", "price"], rows)
  expect shift_in(judged(today, usual()))?.cause == :unknown
}

test "a mean has to move by a tenth of the values' deviation, however many there are" {
  past = List.filled(6, two((5000, 20), (5000, 100), Schema { numbers: ["price"] }))
  (step, is_shift) = each((4, false), (5, true))
  today = two((5000, 20 + step), (5000, 100 + step), Schema { numbers: ["price"] })
  expect (shift_in(judged(today, past)) is not none) == is_shift
}

test "a mean of a few values may stray by chance, whether it's this batch's or the baseline's" {
  schema = Schema { numbers: ["price"] }
  expect shift_in(judged(two((4, 20), (0, 100), schema), usual(schema))) is none

  small = List.filled(6, two((2, 20), (2, 100), schema))
  expect shift_in(judged(two((500, 40), (500, 120), schema), small)) is none
}

// Six nights of the web and the shop. A kiosk is in the last five, which is too few to judge it.
fn with_young_kiosk(price: Int) -> List<Profile> {
  [two((450, 20), (450, 100))]
    + List.filled(5, sales([("web", 450, 20), ("shop", 450, 100), ("kiosk", 100, price)]))
}

test "a young group's prices that fall to the overall mean aren't a change of mix" {
  today = sales([("web", 450, 20), ("shop", 450, 100), ("kiosk", 100, 70)])
  expect shift_in(judged(today, with_young_kiosk(160))) is some(shift)
    and shift.cause == :unknown
    and is_split(shift, 0.0, 0.0, -9.0)
    and explanation(shift) == too_little_history
}

test "a young group's fall in prices isn't excused by a slightly larger change of mix" {
  today = sales([("web", 540, 20), ("shop", 360, 100), ("kiosk", 100, 3)])
  expect shift_in(judged(today, with_young_kiosk(60))) is some(shift)
    and shift.cause == :unknown
    and is_split(shift, 0.0, -7.2, -5.7)
    and explanation(shift) == may_have_shifted
}

test "a young group that only grows is a change of mix" {
  today = sales([("web", 350, 20), ("shop", 350, 100), ("kiosk", 300, 160)])
  expect shift_in(judged(today, with_young_kiosk(160))) is some(shift)
    and shift.cause == :mix
    and is_split(shift, 0.0, 20.0, 0.0)
}

// Each product is given with how many of its orders are for one item, and how many are for three.
fn orders(products: [(Text, Int, Int)]) -> Profile {
  var rows = Rows()
  for (product, ones, threes) in products {
    rows.grow_by(ones, [product, "1"])
    rows.grow_by(threes, [product, "3"])
  }

  profile_of(Schema { groups: ["product"], numbers: ["items"] }, ["product", "items"], rows)
}

// A quarter of all orders are for three items, though kites are only ordered once a night.
fn with_rare_kites() -> List<Profile> {
  List.filled_by(12, day => orders([
    ("tea", 750, 250),
    if day % 4 == 0 { ("kite", 0, 1) } else { ("kite", 1, 0) },
  ]))
}

test "a rare group that becomes common isn't blamed for values like those it always had" {
  today = orders([("tea", 450, 150), ("kite", 300, 100)])
  expect shift_in(judged(today, with_rare_kites())) is none
}

test "a rare group that becomes common is still named if its values have clearly shifted" {
  past = List.filled(6, two((500, 20), (2, 100)))
  expect shift_in(judged(two((500, 20), (400, 110)), past))?.groups.map(each => each.group[0])
    == ["shop"]
}
