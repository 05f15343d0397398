// Runs the checks on a batch, and reaches a verdict.

part proofs/judging

import json { Json }
import ./categories
import ./counts
import ./fields
import ./finding { Finding }
import ./history { Batch, History }
import ./keys
import ./profile { Profile }
import ./rules
import ./usual { Options }

pub type Verdict = normal | unusual | undecided

pub data Report {
  verdict: Verdict,
  findings: List<Finding>,
  // The fields and key columns that have too little history for some check, such as one that's new
  // to the schema.
  unjudged: List<Text>,
  // The ids of the batches that this one was compared with, oldest first.
  baseline: List<Text>,
}

pub Report is Json

// oddbatch.stet says what these claims mean.
pub fn judge(history: History, batch: Batch, options: Options) -> Report {
  spec compared = history.baseline(batch, options.window)

  claim result.baseline == compared.map(past => past.id)
  claim every id in result.baseline { id != batch.id and not history.is_rejected(id) }
  claim if history.count_comparable(batch) < options.min_history {
    result.verdict == :undecided and result.findings.is_empty()
  }

  claim if result.verdict == :undecided {
    history.count_comparable(batch) < options.min_history or not result.unjudged.is_empty()
  }

  claim (result.verdict == :unusual) == not result.findings.is_empty()
  claim if result.verdict == :normal { result.unjudged.is_empty() }
  claim every name: Text {
    result.unjudged.has(name)
      == (rules.is_unjudged(name, batch.profile, compared, options)
        or rules.is_unjudged_in_key(name, batch.profile, compared, options))
  }

  claim if result.verdict == :normal { passes_every_check(batch.profile, compared, options) }
  claim if rules.has_fallen_under_floor(batch.profile, compared) { result.verdict != :normal }
  claim every name, field in batch.profile.fields {
    if rules.has_lost_large(name, field, compared) { result.verdict != :normal }
  }

  claim every finding in result.findings { finding.is_exact(batch.profile) }
  claim every finding in result.findings { rules.counts_baseline(finding, batch.profile, compared) }
  claim every finding in result.findings {
    if finding is :shifted_values(shift) { shift.is_fair() }
  }

  claim every name, field in batch.profile.fields {
    rules.reports_losses(result, name, field, compared, options)
  }

  claim if rules.has_arrived_twice(batch, compared, history.latest_first(), options) {
    result.verdict == :unusual
  }

  claim every finding in result.findings {
    rules.is_true_of_copy(finding, batch, compared, history.latest_first())
  }

  claim every finding in result.findings {
    if rules.needs_key(finding) {
      batch.profile.rows > 0 and rules.has_key_history(batch.profile, compared, options)
    }
  }

  baseline = history.baseline(batch, options.window)
  ids = baseline.map(past => past.id)
  profile = batch.profile
  of_key = keys.check(history, batch, baseline, options)
  unjudged_key = if of_key.is_unjudged { keys.columns_of(profile) } else { [] }
  if baseline.size < options.min_history {
    return Report {
      verdict: :undecided,
      findings: [],
      unjudged: joined(profile.fields.keys(), unjudged_key),
      baseline: ids,
    }
  }

  var findings = List<Finding>(), unjudged = List<Text>()
  odd_volume = counts.check_volume(profile.rows, baseline.map(past => past.profile.rows), options)
  if odd_volume is some(found) { findings.push(:odd_volume(found)) }

  for name, _ in profile.fields {
    invariant every done, field in profile.fields {
      _rest.has(done)
        or fields.has_noted_losses(
          findings,
          not unjudged.is_empty(),
          done,
          field,
          baseline,
          options,
        )
    }

    invariant every done: Text {
      unjudged.has(done)
        == (not _rest.has(done) and rules.is_unjudged(done, profile, baseline, options))
    }

    invariant if findings.is_empty() and unjudged.is_empty() {
      passes_volume(profile, baseline, options) and every done, field in profile.fields {
        _rest.has(done)
          or profile.rows == 0
          or fields.passes(done, field, profile.rows, rules.earlier(done, field, baseline), options)
      }
    }

    invariant if findings.is_empty() and unjudged.is_empty() {
      not rules.is_volume_under_floor(profile.rows, baseline.map(past => past.profile.rows))
        and every done, field in profile.fields {
          _rest.has(done)
            or not rules.is_field_under_floor(
              field,
              profile.rows,
              rules.earlier(done, field, baseline),
            )
        }
    }

    invariant odd_volume is none or not findings.is_empty()
    invariant if findings.is_empty() and unjudged.is_empty() {
      every done, field in profile.fields {
        _rest.has(done) or not rules.has_lost_large(done, field, baseline)
      }
    }

    invariant every finding in findings { not rules.needs_key(finding) }

    proof categories.large_loss_is_under_floor(
      profile.fields[name],
      profile.rows,
      rules.earlier(name, profile.fields[name], baseline),
    )
    of_field = if profile.rows > 0 {
      fields.check(name, profile, baseline, options)
    } else {
      fields.check_empty(name, profile, baseline, options, is_volume_odd: odd_volume is not none)
    }

    proof appending_keeps_names(findings, of_field.findings)
    findings.append(of_field.findings)
    if of_field.is_unjudged { unjudged.push(name) }
  }

  proof appending_keeps_names(findings, of_key.findings)
  findings.append(of_key.findings)
  unjudged = joined(unjudged, unjudged_key)
  Report { verdict: verdict_of(findings.size, unjudged.size), findings, unjudged, baseline: ids }
}

// A column that's both a field and in the key is only listed once.
fn joined(names: [Text], key: [Text]) -> List<Text> {
  claim every name: Text { result.has(name) == (names.has(name) or key.has(name)) }
  claim result.is_empty() == (names.is_empty() and key.is_empty())

  names + key.filter(name => not names.has(name))
}

// A finding stands whatever else is unknown, but a batch is only normal if all of it was judged.
table verdict_of(findings: Size, unjudged: Size) -> Verdict {
  0 | 0 => :normal
  0 | _ => :undecided
  _ | _ => :unusual
}

// No check was skipped: the volume's and those of each field were all made, and found nothing.
pub spec fn passes_every_check(profile: Profile, baseline: [read Batch], options: Options) -> Bool {
  passes_volume(profile, baseline, options) and every name, field in profile.fields {
    profile.rows == 0
      or fields.passes(name, field, profile.rows, rules.earlier(name, field, baseline), options)
  }
}

spec fn passes_volume(profile: Profile, baseline: [read Batch], options: Options) -> Bool {
  counts.check_volume(profile.rows, baseline.map(past => past.profile.rows), options) is none
}
