// What can be unusual about a batch. Each Size is an exact count of the batch's rows.

import ./profile { Profile }
import ./usual { Usual }

pub type Finding = odd_volume(OddVolume) | odd_blanks(OddBlanks)

pub data OddVolume { rows: Size, usual: Usual }

// `usual` is for a batch of this one's size.
pub data OddBlanks { field: Text, blanks: Size, rows: Size, usual: Usual }

// Whether a finding's counts are the profile's own.
pub spec fn Finding.is_exact(self, profile: Profile) -> Bool {
  match self {
    :odd_volume(found) => found.rows == profile.rows
    :odd_blanks(found) =>
      found.rows == profile.rows and profile.fields.get(found.field)?.blanks == found.blanks
  }
}

pub Finding is Shown {
  fn text(self) -> Text {
    match self {
      :odd_volume(found) => "the batch has {rows_text(found.rows)}, {usual_rows_text(found.usual)}"
      :odd_blanks(found) => "{found.field} is blank in {found.blanks} of {rows_text(found.rows)}, "
        + usual_rows_text(found.usual)
    }
  }
}

fn rows_text(count: Size) -> Text {
  if count == 1 { "1 row" } else { "{count} rows" }
}

fn usual_rows_text(usual: Usual) -> Text {
  "where {usual.low.ceil()} to {usual.high.floor()} is usual"
}
