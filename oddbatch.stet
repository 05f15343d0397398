// Compares a batch of records with earlier batches, and says what's unusual about it.

pub module

import ./finding
import ./fingerprint
import ./history
import ./judging
import ./profile
import ./profiler
import ./recount
import ./rules
import ./schema
import ./summary
import ./usual

pub type Schema = schema.Schema
pub type Profiler = profiler.Profiler
pub type HeaderError = profiler.HeaderError
pub type RowError = profiler.RowError

pub type Profile = profile.Profile
pub type Field = profile.Field
pub type Values = profile.Values
pub type Numbers = profile.Numbers
pub type Records = profile.Records
pub type Repeats = profile.Repeats
pub type RecurringKey = profile.RecurringKey
pub type Fingerprint = fingerprint.Fingerprint
pub type Summary = summary.Summary
pub type Magnitudes = summary.Magnitudes
pub type Number = summary.Number

pub type Batch = history.Batch
pub type History = history.History
pub type AcceptError = history.AcceptError

pub type Options = usual.Options
pub type Usual = usual.Usual
pub type Report = judging.Report
pub type Verdict = judging.Verdict
pub type Finding = finding.Finding
pub type OddVolume = finding.OddVolume
pub type OddBlanks = finding.OddBlanks
pub type VanishedCategory = finding.VanishedCategory
pub type OddCategory = finding.OddCategory
pub type FrozenField = finding.FrozenField
pub type Shift = finding.Shift
pub type GroupShift = finding.GroupShift
pub type Rescaling = finding.Rescaling
pub type Cause = finding.Cause
pub type OddRange = finding.OddRange
pub type RepeatedKeys = finding.RepeatedKeys
pub type CopiedBatch = finding.CopiedBatch
pub type CopiedGroup = finding.CopiedGroup

// Profiles a batch that's all in memory. For one that isn't, use a Profiler.
pub fn profile_of(schema: Schema, header: [Text], rows: [List<Text>]) -> Profile
    fails HeaderError | RowError {
  // It's refused only if a column is missing or doubled, or a row can't be read.
  claim succeeds
    == (recount.is_good_header(schema, header)
      and every row in rows { recount.is_good_row(schema, header, row) })
  claim if succeeds { recount.describes(result, schema, header, rows) }

  profiler.profile_of(schema, header, rows)
}

// Compares a batch with its baseline. This records nothing, so accept or reject it afterward.
pub fn judge(past: History, batch: Batch, options: Options = Options {}) -> Report {
  spec baseline = past.baseline(batch, options.window)
  spec accepted = past.latest_first()

  // Neither the batch itself nor a rejected one is in its baseline.
  claim result.baseline == baseline.map(then => then.id)
  claim every id in result.baseline {
    id != batch.id and past.is_accepted(id) and not past.is_rejected(id)
  }

  // With too little history the answer is undecided, and it's never undecided for another reason.
  claim if past.count_comparable(batch) < options.min_history {
    result.verdict == :undecided and result.findings.is_empty()
  } else if result.findings.is_empty() {
    result.verdict == if result.unjudged.is_empty() { :normal } else { :undecided }
  } else {
    result.verdict == :unusual
  }

  claim every name: Text {
    result.unjudged.has(name)
      == (rules.is_unjudged(name, batch.profile, baseline, options)
        or rules.is_unjudged_in_key(name, batch.profile, baseline, options))
  }

  // A batch is only normal if every check was made, on every field.
  claim if result.verdict == :normal {
    judging.passes_every_check(batch.profile, baseline, options)
  }

  // Counts in findings are exact. proved.stet ties them to the rows.
  claim every found in result.findings {
    found.is_exact(batch.profile) and rules.counts_baseline(found, batch.profile, baseline)
  }

  // A batch that has lost many regular categories is never normal, and each one is named.
  claim every name, field in batch.profile.fields {
    rules.reports_losses(result, name, field, baseline, options)
  }

  // A batch, a category or a field that has fallen under its floor is never normal.
  claim if rules.has_fallen_under_floor(batch.profile, baseline) { result.verdict != :normal }

  // Nor is one that lacks a category which always had 40 rows, apart from a few blank nights.
  claim every name, field in batch.profile.fields {
    if rules.has_lost_large(name, field, baseline) { result.verdict != :normal }
  }

  // A shift is only put down to the mix if its other parts come to at most a quarter of the mix's,
  // and no group has shifted by itself.
  claim every found in result.findings {
    if found is :shifted_values(shift) { shift.is_fair() }
  }

  // With a key and enough history, a batch is unusual if it or a group is a copy that isn't
  // excused, if it has a repeat where its baseline had none, or if it has more than 10 and over
  // four times the baseline's greatest share.
  claim if rules.has_arrived_twice(batch, baseline, accepted, options) {
    result.verdict == :unusual
  }

  // Only such a copy is reported, and never as a copy of itself or of a rejected batch.
  claim every found in result.findings { rules.is_true_of_copy(found, batch, baseline, accepted) }
  claim every found in result.findings {
    if rules.original_in(found) is some(id) {
      id != batch.id and past.is_accepted(id) and not past.is_rejected(id)
    }
  }

  // It takes rows, a key and enough history of that key to get a finding of repeats or copies.
  claim every found in result.findings {
    if rules.needs_key(found) {
      batch.profile.rows > 0 and rules.has_key_history(batch.profile, baseline, options)
    }
  }

  judging.judge(past, batch, options)
}
