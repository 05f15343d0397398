// Finds a batch whose rows are those of another.

import ./finding { CopiedBatch, Finding }
import ./history { Batch, History }
import ./profile { Profile }

// A feed is taken to stand still once this many baseline batches were copies.
const copies_to_excuse = 2

pub fn check(history: History, batch: Batch, baseline: [read Batch]) -> List<Finding> {
  accepted = history.latest_first()
  original = original_of(batch, accepted) else return []
  if is_excused(baseline, accepted) { return [] }
  [:copied_batch(CopiedBatch { rows: batch.profile.rows, original })]
}

// Returns the id of the first of `accepted` that has the batch's rows, and isn't later than it.
fn original_of(batch: Batch, accepted: [read Batch]) -> Text? {
  accepted.first_where(other => {
    other.id != batch.id and other.time <= batch.time and is_copy(batch.profile, other.profile)
  })?.id
}

// Two batches at one time don't show that a feed stands still, so these originals must be earlier.
fn is_excused(baseline: [read Batch], accepted: [read Batch]) -> Bool {
  copies = baseline.count(then => {
    accepted.any(other => other.time < then.time and is_copy(then.profile, other.profile))
  })

  copies >= copies_to_excuse
}

fn is_copy(profile: Profile, other: Profile) -> Bool {
  profile.rows > 0
    and profile.records is some(records)
    and other.records is some(others)
    and records.whole == others.whole
    and records.schema == others.schema
}
