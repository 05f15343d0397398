// The terms in which the claims on `judge` state the rules of README.md and NOTES.md. They're
// written apart from the checks, and share no code with them, so that one slip can't change both.

import ./finding { Finding }
import ./history { Batch }
import ./profile { Field, PastField }

// What a field is compared with: itself in each baseline batch that had rows, and had it as the
// same kind.
pub spec fn earlier(name: Str, field: Field, baseline: [read Batch]) -> [PastField] {
  baseline.filter_map(batch => {
    if batch.profile.rows > 0
        and batch.profile.fields.get(name) is some(then)
        and are_same_kind(field, then) {
      some(PastField { rows: batch.profile.rows, field: then })
    } else {
      none
    }
  })
}

spec fn are_same_kind(first: Field, second: Field) -> Bool {
  (first.values, second.values) is (:categories(_), :categories(_))
    | (:numbers(_), :numbers(_))
    | (:texts, :texts)
}

pub spec fn categories_of(field: Field) -> Map<Text, Size> {
  if field.values is :categories(counts) { counts } else { Map() }
}

pub spec fn lacks(counts: Map<Text, Size>, category: Str) -> Bool {
  (counts.get(category) else 0) == 0
}

// Whether a finding's counts of earlier batches are those of `past`.
pub spec fn counts_batches(finding: Finding, past: [PastField]) -> Bool {
  if finding is :vanished_category(found) {
    found.batches == past.size
      and found.seen_in == past.count(then => not lacks(categories_of(then.field), found.category))
  }
}

pub spec fn counts_baseline(finding: Finding, batch: Batch, baseline: [read Batch]) -> Bool {
  if finding is :vanished_category(found) {
    batch.profile.fields.get(found.field) is some(field)
      and counts_batches(finding, earlier(found.field, field, baseline))
  }
}
