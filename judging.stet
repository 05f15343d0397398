// Runs the checks on a batch, and reaches a verdict.

part proofs/judging

import json { Json }
import ./categories
import ./counts
import ./finding { Finding }
import ./history { Batch, History }
import ./keys
import ./numbers
import ./outcome { Outcome }
import ./profile { Field, PastField, Profile }
import ./rules
import ./usual { Options }

pub type Verdict = normal | unusual | undecided

pub data Report {
  verdict: Verdict,
  findings: List<Finding>,
  // The fields and key columns that have too little history for some check, such as one that's new
  // to the schema.
  unjudged: List<Text>,
  // The ids of the batches that this one was compared with, oldest first.
  baseline: List<Text>,
}

pub Report is Json

// oddbatch.stet says what these claims mean.
pub fn judge(history: History, batch: Batch, options: Options) -> Report {
  spec compared = history.baseline(batch, options.window)

  claim result.baseline == compared.map(past => past.id)
  claim every id in result.baseline { id != batch.id and not history.is_rejected(id) }
  claim if history.count_comparable(batch) < options.min_history {
    result.verdict == :undecided and result.findings.is_empty()
  }

  claim if result.verdict == :undecided {
    history.count_comparable(batch) < options.min_history or not result.unjudged.is_empty()
  }

  claim (result.verdict == :unusual) == not result.findings.is_empty()
  claim if result.verdict == :normal { result.unjudged.is_empty() }
  claim every name: Text {
    result.unjudged.has(name)
      == (rules.is_unjudged(name, batch.profile, compared, options)
        or rules.is_unjudged_in_key(name, batch.profile, compared, options))
  }

  claim if result.verdict == :normal { passes_every_check(batch.profile, compared, options) }
  claim if rules.has_fallen_under_floor(batch.profile, compared) { result.verdict != :normal }
  claim every name, field in batch.profile.fields {
    if rules.has_lost_large(name, field, compared) { result.verdict != :normal }
  }

  claim every finding in result.findings { finding.is_exact(batch.profile) }
  claim every finding in result.findings { rules.counts_baseline(finding, batch.profile, compared) }
  claim every finding in result.findings {
    if finding is :shifted_values(shift) { shift.is_fair() }
  }

  claim every name, field in batch.profile.fields {
    rules.reports_losses(result, name, field, compared, options)
  }

  claim if rules.has_arrived_twice(batch, compared, history.latest_first(), options) {
    result.verdict == :unusual
  }

  claim every finding in result.findings {
    rules.is_true_of_copy(finding, batch, compared, history.latest_first())
  }

  claim every finding in result.findings {
    if rules.needs_key(finding) {
      batch.profile.rows > 0 and rules.has_key_history(batch.profile, compared, options)
    }
  }

  baseline = history.baseline(batch, options.window)
  ids = baseline.map(past => past.id)
  profile = batch.profile
  of_key = keys.check(history, batch, baseline, options)
  unjudged_key = if of_key.is_unjudged { keys.columns_of(profile) } else { [] }
  if baseline.size < options.min_history {
    return Report {
      verdict: :undecided,
      findings: [],
      unjudged: joined(profile.fields.keys(), unjudged_key),
      baseline: ids,
    }
  }

  var findings = List<Finding>(), unjudged = List<Text>()
  odd_volume = counts.check_volume(profile.rows, baseline.map(past => past.profile.rows), options)
  if odd_volume is some(found) { findings.push(:odd_volume(found)) }

  for name, _ in profile.fields {
    invariant every done, field in profile.fields {
      _rest.has(done)
        or has_noted_losses(findings, not unjudged.is_empty(), done, field, baseline, options)
    }

    invariant every done: Text {
      unjudged.has(done)
        == (not _rest.has(done) and rules.is_unjudged(done, profile, baseline, options))
    }

    invariant if findings.is_empty() and unjudged.is_empty() {
      passes_volume(profile, baseline, options) and every done, field in profile.fields {
        _rest.has(done)
          or profile.rows == 0
          or passes_field(done, field, profile.rows, rules.earlier(done, field, baseline), options)
      }
    }

    invariant if findings.is_empty() and unjudged.is_empty() {
      not rules.is_volume_under_floor(profile.rows, baseline.map(past => past.profile.rows))
        and every done, field in profile.fields {
          _rest.has(done)
            or not rules.is_field_under_floor(
              field,
              profile.rows,
              rules.earlier(done, field, baseline),
            )
        }
    }

    invariant odd_volume is none or not findings.is_empty()
    invariant if findings.is_empty() and unjudged.is_empty() {
      every done, field in profile.fields {
        _rest.has(done) or not rules.has_lost_large(done, field, baseline)
      }
    }

    invariant every finding in findings { not rules.needs_key(finding) }

    of_field = judge_field(name, profile, baseline, options, is_volume_odd: odd_volume is not none)
    proof appending_keeps_names(findings, of_field.findings)
    findings.append(of_field.findings)
    if of_field.is_unjudged { unjudged.push(name) }
  }

  proof appending_keeps_names(findings, of_key.findings)
  findings.append(of_key.findings)
  unjudged = joined(unjudged, unjudged_key)
  Report { verdict: verdict_of(findings.size, unjudged.size), findings, unjudged, baseline: ids }
}

// A column that's both a field and in the key is only listed once.
fn joined(fields: [Text], key: [Text]) -> List<Text> {
  claim every name: Text { result.has(name) == (fields.has(name) or key.has(name)) }
  claim result.is_empty() == (fields.is_empty() and key.is_empty())

  fields + key.filter(name => not fields.has(name))
}

// A finding stands whatever else is unknown, but a batch is only normal if all of it was judged.
table verdict_of(findings: Size, unjudged: Size) -> Verdict {
  0 | 0 => :normal
  0 | _ => :undecided
  _ | _ => :unusual
}

fn judge_field(
  name: Str,
  profile: Profile,
  baseline: [read Batch],
  options: Options,
  is_volume_odd: Bool,
) -> Outcome {
  require profile.fields.has(name)
  claim every finding in result.findings { finding.is_exact(profile) }
  claim every finding in result.findings { not rules.needs_key(finding) }
  claim every finding in result.findings { rules.counts_baseline(finding, profile, baseline) }
  claim every finding in result.findings {
    if finding is :shifted_values(shift) { shift.is_fair() }
  }

  claim if baseline.size >= options.min_history {
    result.is_unjudged == rules.is_unjudged(name, profile, baseline, options)
  }

  claim if result.findings.is_empty() and not result.is_unjudged {
    not rules.is_field_under_floor(
      profile.fields[name],
      profile.rows,
      rules.earlier(name, profile.fields[name], baseline),
    )
  }

  claim if result.findings.is_empty() and not result.is_unjudged and not is_volume_odd {
    not rules.has_lost_large(name, profile.fields[name], baseline)
  }

  claim if result.findings.is_empty() and not result.is_unjudged and profile.rows > 0 {
    passes_field(
      name,
      profile.fields[name],
      profile.rows,
      rules.earlier(name, profile.fields[name], baseline),
      options,
    )
  }

  claim has_noted_losses(
    result.findings,
    result.is_unjudged,
    name,
    profile.fields[name],
    baseline,
    options,
  )

  field = profile.fields[name]
  past = past_fields(name, field, baseline)
  proof categories.large_loss_is_under_floor(field, profile.rows, past)
  if profile.rows > 0 {
    if past.size < options.min_history { return Outcome { is_unjudged: true } }
    return check_field(name, profile, past, options)
  }

  // All that an empty batch says about its fields is that their categories are gone.
  :categories(by_category) = field.values else return Outcome {}
  prove by_category.is_empty()
  categories.check_empty(name, by_category, past, options, is_volume_odd)
}

// Returns the field as it was in each baseline batch that had rows, and had it as the same kind.
fn past_fields(name: Str, field: Field, baseline: [read Batch]) -> List<PastField> {
  claim identical(result, rules.earlier(name, field, baseline))
  claim every then in result {
    every _, count in rules.categories_of(then.field) { 0 < count <= then.rows - then.field.blanks }
  }

  var past = List<PastField>()
  for batch in baseline {
    then = batch.profile.fields.get(name) else continue
    if batch.profile.rows > 0 and then.values.kind() == field.values.kind() {
      past.push(PastField { rows: batch.profile.rows, field: then })
    }
  }

  past
}

fn check_field(name: Str, profile: Profile, past: [PastField], options: Options) -> Outcome {
  require profile.fields.has(name)
  claim every finding in result.findings { finding.is_exact(profile) }
  claim every finding in result.findings { not rules.needs_key(finding) }
  claim every finding in result.findings {
    if finding is :vanished_category(found) {
      found.field == name and rules.counts_batches(finding, past)
    }
  }

  claim every finding in result.findings {
    if finding is :shifted_values(shift) { shift.is_fair() }
  }

  claim if profile.fields[name].values is :categories(by_category)
      and rules.deciding(past).size >= options.min_history
      and rules.has_lost_many(by_category, rules.deciding(past)) {
    not result.findings.is_empty()
      and rules.names_lost(result.findings, name, by_category, rules.deciding(past))
  }

  claim if rules.are_values_under_floor(
    profile.rows - profile.fields[name].blanks,
    profile.rows,
    past,
  ) {
    not result.findings.is_empty()
  }

  claim if rules.deciding(past).size >= options.min_history
      and rules.is_field_under_floor(profile.fields[name], profile.rows, past) {
    not result.findings.is_empty()
  }

  claim if result.findings.is_empty() and not result.is_unjudged {
    passes_field(name, profile.fields[name], profile.rows, past, options)
  }

  field = profile.fields[name]
  var findings = List<Finding>()
  if counts.check_blanks(name, field.blanks, profile.rows, past, options) is some(found) {
    findings.push(:odd_blanks(found))
  }

  if counts.check_frozen(name, field, profile.rows, past, options) is some(found) {
    findings.push(:frozen_field(found))
  }

  of_values = match field.values {
    :categories(by_category) => categories.check(name, by_category, profile.rows, past, options)
    :numbers(summaries) => numbers.check(name, summaries, past, options)
    :texts => Outcome {}
  }

  is_unjudged = of_values.is_unjudged or counts.may_be_frozen(field, profile.rows, past, options)
  Outcome { findings: findings + of_values.findings, is_unjudged }
}

// No check was skipped: the volume's and those of each field were all made, and found nothing.
pub spec fn passes_every_check(profile: Profile, baseline: [read Batch], options: Options) -> Bool {
  passes_volume(profile, baseline, options) and every name, field in profile.fields {
    profile.rows == 0
      or passes_field(name, field, profile.rows, rules.earlier(name, field, baseline), options)
  }
}

spec fn passes_volume(profile: Profile, baseline: [read Batch], options: Options) -> Bool {
  counts.check_volume(profile.rows, baseline.map(past => past.profile.rows), options) is none
}

spec fn passes_field(
  name: Str,
  field: Field,
  rows: Size,
  past: [PastField],
  options: Options,
) -> Bool {
  opaque

  counts.check_blanks(name, field.blanks, rows, past, options) is none
    and counts.check_frozen(name, field, rows, past, options) is none
    and match field.values {
      :categories(by_category) =>
        categories.check(name, by_category, rows, past, options).findings.is_empty()
      :numbers(summaries) => numbers.passes(name, summaries, past, options)
      :texts => true
    }
}
