// An erratic count's typical deviations can reach down to zero, so it also has a floor, whatever
// the options are. That's the fewest rows that aren't too few, or 0 if there's no floor.

import ./rules
import ./usual { Share }

// A count that has been smaller than this could fall to a quarter by chance.
pub const least_with_floor = 40

// A quarter of the least rows that a batch had, leaving out the empty ones.
pub fn of_volume(past_rows: [Size]) -> Int {
  least = past_rows.filter(rows => rows > 0).min() else return 0
  if least < least_with_floor { 0 } else { least.ceil_div(4) }
}

// For part of a batch that has `rows` in all, it's a quarter of the part's least count or of its
// least share, whichever is fewer. So a short batch doesn't put everything in it under its floor.
pub fn of_part(shares: [Share], rows: Size) -> Int {
  claim every count: Size {
    (count < result)
      == (not shares.is_empty()
        and every share in shares { rules.has_collapsed(count, rows, share.count, share.rows) })
  }

  if shares.any(share => share.count < least_with_floor) { return 0 }
  shares.map(share => quarter_of(share, rows)).min() else 0
}

fn quarter_of(share: Share, rows: Size) -> Int {
  share.count.mul_div(min(rows, share.rows), 4 * share.rows, :ceiling)
    else panic("that's no more than the count")
}
