// A night on which a field was wholly blank doesn't hide the loss of a category.

import oddbatch { Profile, Schema }
import ./feeds { column, judged, sentences }

fn regions(counts: [(Text, Int)]) -> Profile {
  column(Schema { groups: ["region"] }, "region", counts)
}

fn compass(east: Int, west: Int) -> Profile {
  regions([("north", 500), ("south", 500), ("east", east), ("west", west)])
}

// East and west are erratic, and the fifth night is blank.
fn twelve_nights() -> List<Profile> {
  List.filled_by(12, day => {
    rows = [200, 500, 900][day % 3]
    if day == 4 { regions([("", 2000)]) } else { compass(rows, rows) }
  })
}

test "half of the regions have vanished, though one night was blank" {
  report = judged(compass(0, 0), twelve_nights())
  expect report.unjudged.is_empty()
  expect sentences(report) == [
    `region "east" has vanished: it was in 11 of 12 earlier batches, typically in 500 of their rows`,
    `region "west" has vanished: it was in 11 of 12 earlier batches, typically in 500 of their rows`,
  ]
}

test "a blank night leaves a category its floor" {
  expect judged(compass(49, 500), twelve_nights()).findings is [:odd_category(found)]
    and (found.category, found.count, found.usual.low) == ("east", 49, 50.0)
  expect judged(compass(50, 500), twelve_nights()).verdict == :normal
}

test "a loss that only five nights with values show leaves the field unjudged" {
  past = twelve_nights()[..6]
  report = judged(each(compass(0, 0), compass(49, 500)), past)
  expect report.verdict == :undecided and report.unjudged == ["region"]
  expect judged(compass(500, 500), past).verdict == :normal
}
