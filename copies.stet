// Finds a batch, or a group in it, whose rows are those of another batch.

import ./finding { CopiedBatch, CopiedGroup, Finding }
import ./history { Batch, precedes }
import ./profile { Part, Profile }
import ./rules

// A feed or a group is taken to stand still once it was a copy in this many baseline batches.
const copies_to_excuse = 2

// `accepted` is every accepted batch, latest first.
pub fn check(batch: Batch, baseline: [read Batch], accepted: [read Batch]) -> List<Finding> {
  proved require accepted.sorted((first, second) => precedes(second, first))
  claim if rules.has_unexcused_copy(batch, baseline, accepted) { not result.is_empty() }
  claim every finding in result {
    finding is :copied_batch(_) | :copied_group(_) and finding.is_exact(batch.profile)
  }

  claim every finding in result { rules.is_true_of_copy(finding, batch, baseline, accepted) }

  records = batch.profile.records else return []
  if original_of(:whole, batch, accepted) is some(original) {
    if is_excused(:whole, batch.profile, baseline, accepted) { return [] }
    return [:copied_batch(CopiedBatch { rows: batch.profile.rows, original })]
  }

  var findings = List<Finding>()
  for group, fingerprint in records.groups {
    invariant if findings.is_empty() {
      every done, _ in records.groups {
        _rest.has(done) or not rules.is_unexcused_copy(:group(done), batch, baseline, accepted)
      }
    }

    part = Part.group(group)
    original = original_of(part, batch, accepted) else continue
    if is_excused(part, batch.profile, baseline, accepted) { continue }
    findings.push(:copied_group(CopiedGroup { group, rows: fingerprint.rows, original }))
  }

  findings
}

// Returns the id of the first of `accepted` that has the part's rows, and isn't later than `batch`.
fn original_of(part: Part, batch: Batch, accepted: [read Batch]) -> Text? {
  proved require accepted.sorted((first, second) => precedes(second, first))
  claim (result is not none) == rules.has_original(part, batch, accepted)
  claim if result is some(id) { rules.is_latest_original(id, part, batch, accepted) }

  accepted.first_where(other => {
    other.id != batch.id
      and other.time <= batch.time
      and is_copy(part, batch.profile, other.profile)
  })?.id
}

// Two batches at one time don't show that a feed stands still, so these originals must be earlier.
fn is_excused(
  part: Part,
  profile: Profile,
  baseline: [read Batch],
  accepted: [read Batch],
) -> Bool {
  claim result == rules.stands_still(part, profile, baseline, accepted)

  copies = baseline.count(then => {
    (part is :whole or are_grouped_alike(then.profile, profile))
      and accepted.any(
        other => other.time < then.time and is_copy(part, then.profile, other.profile)
      )
  })

  copies >= copies_to_excuse
}

// Under other fields, the same labels are a different group.
fn are_grouped_alike(profile: Profile, other: Profile) -> Bool {
  profile.records is some(records)
    and other.records is some(others)
    and records.schema.groups == others.schema.groups
}

fn is_copy(part: Part, profile: Profile, other: Profile) -> Bool {
  claim result == rules.is_copy(part, profile, other)

  profile.rows > 0
    and profile.records is some(records)
    and other.records is some(others)
    and records.fingerprint_of(part) is some(fingerprint)
    and others.fingerprint_of(part) is some(other_fingerprint)
    and fingerprint.matches(other_fingerprint)
    and records.schema == others.schema
}
