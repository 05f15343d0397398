// Helpers that make nights of amounts by region, for the tests of typical sizes.

import oddbatch { Profile, Report, Schema, profile_of }
import ./feeds { Rows, shift_in }

pub const grouped = Schema { groups: ["region"], numbers: ["amount"] }

// Each run is a region, an amount and how many rows have them.
pub type Runs = List<(Text, F64, Int)>

pub fn from_runs(runs: Runs, schema: Schema = grouped) -> Profile {
  var rows = Rows()
  for (region, amount, count) in runs { rows.grow_by(count, [region, "{amount}"]) }
  profile_of(schema, ["region", "amount"], rows)
}

pub fn both_at(low: F64, high: F64) -> Runs {
  [("north", low, 500), ("north", high, 500), ("south", low, 500), ("south", high, 500)]
}

pub fn with_a_rise() -> List<Profile> {
  List.filled(6, from_runs(both_at(19.0, 21.0))) + List.filled(6, from_runs(both_at(25.0, 27.0)))
}

pub fn named(report: Report) -> List<Text> {
  shift = shift_in(report) else return []
  shift.groups.map(each => each.group[0])
}
