// Finds a batch, or a group in it, whose rows are those of another batch.

import ./finding { CopiedBatch, CopiedGroup, Finding }
import ./history { Batch, History }
import ./profile { Part, Profile, Records }

// A feed or a group is taken to stand still once it was a copy in this many baseline batches.
const copies_to_excuse = 2

pub fn check(
  history: History,
  batch: Batch,
  records: Records,
  baseline: [read Batch],
) -> List<Finding> {
  accepted = history.latest_first()
  if original_of(:whole, batch, accepted) is some(original) {
    if is_excused(:whole, records, baseline, accepted) { return [] }
    return [:copied_batch(CopiedBatch { rows: batch.profile.rows, original })]
  }

  var findings = List<Finding>()
  for group, fingerprint in records.groups {
    part = Part.group(group)
    original = original_of(part, batch, accepted) else continue
    if is_excused(part, records, baseline, accepted) { continue }
    findings.push(:copied_group(CopiedGroup { group, rows: fingerprint.rows, original }))
  }

  findings
}

// Returns the id of the first of `accepted` that has the part's rows, and isn't later than `batch`.
fn original_of(part: Part, batch: Batch, accepted: [read Batch]) -> Text? {
  accepted.first_where(other => {
    other.id != batch.id
      and other.time <= batch.time
      and is_copy(part, batch.profile, other.profile)
  })?.id
}

// Two batches at one time don't show that a feed stands still, so these originals must be earlier.
fn is_excused(
  part: Part,
  records: Records,
  baseline: [read Batch],
  accepted: [read Batch],
) -> Bool {
  copies = baseline.count(then => {
    (part is :whole or are_grouped_alike(then.profile, records))
      and accepted.any(
        other => other.time < then.time and is_copy(part, then.profile, other.profile)
      )
  })

  copies >= copies_to_excuse
}

// Under other fields, the same labels are a different group.
fn are_grouped_alike(profile: Profile, records: Records) -> Bool {
  profile.records is some(others) and others.schema.groups == records.schema.groups
}

fn is_copy(part: Part, profile: Profile, other: Profile) -> Bool {
  profile.rows > 0
    and profile.records is some(records)
    and other.records is some(others)
    and records.fingerprint_of(part) is some(fingerprint)
    and others.fingerprint_of(part) == fingerprint
    and records.schema == others.schema
}
