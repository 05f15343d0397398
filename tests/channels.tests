// Helpers that make nights of sales in several channels, for the tests of shifts.

import oddbatch { Profile, Schema, profile_of }
import ./feeds { Rows }

pub const by_channel = Schema { groups: ["channel"], numbers: ["price"] }
pub const ungrouped = Schema { categories: ["channel"], numbers: ["price"] }

// Each channel is given with its number of rows and its mean price. Half of its prices are `spread`
// below that, and half are as far above.
pub fn sales(
  channels: [(Text, Int, Int)],
  schema: Schema = by_channel,
  spread: Int = 2,
) -> Profile {
  var rows = Rows()
  for (channel, count, mean) in channels {
    for row in 0..count { rows.push([channel, "{mean + [-spread, spread][row % 2]}"]) }
  }

  profile_of(schema, ["channel", "price"], rows)
}
