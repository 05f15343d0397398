// Runs the checks on a batch, and reaches a verdict.

part proofs/judging

import json { Json }
import ./categories
import ./copies
import ./counts
import ./finding { Finding }
import ./history { Batch, History }
import ./outcome { Outcome }
import ./profile { Field, Numbers, PastField, Profile }
import ./ranges
import ./repeats
import ./rules
import ./shifts
import ./usual { Options, Share }

pub type Verdict = normal | unusual | undecided

pub data Report {
  verdict: Verdict,
  findings: List<Finding>,
  // The fields and key columns that have too little history for some check, such as one that's new
  // to the schema.
  unjudged: List<Text>,
  // The ids of the batches that this one was compared with, oldest first.
  baseline: List<Text>,
}

pub Report is Json

// oddbatch.stet says what these claims mean.
pub fn judge(history: History, batch: Batch, options: Options) -> Report {
  spec compared = history.baseline(batch, options.window)

  claim result.baseline == compared.map(past => past.id)
  claim every id in result.baseline { id != batch.id and not history.is_rejected(id) }
  claim if history.count_comparable(batch) < options.min_history {
    result.verdict == :undecided and result.findings.is_empty()
  }

  claim if result.verdict == :undecided {
    history.count_comparable(batch) < options.min_history or not result.unjudged.is_empty()
  }

  claim (result.verdict == :unusual) == not result.findings.is_empty()
  claim if result.verdict == :normal { result.unjudged.is_empty() }
  claim every name: Text {
    result.unjudged.has(name)
      == (rules.is_unjudged(name, batch.profile, compared, options)
        or rules.is_unjudged_in_key(name, batch.profile, compared, options))
  }

  claim if result.verdict == :normal { passes_every_check(batch.profile, compared, options) }
  claim if rules.has_fallen_under_floor(batch.profile, compared) { result.verdict != :normal }
  claim every name, field in batch.profile.fields {
    if rules.has_lost_large(name, field, compared) { result.verdict != :normal }
  }

  claim every finding in result.findings { finding.is_exact(batch.profile) }
  claim every finding in result.findings { rules.counts_baseline(finding, batch.profile, compared) }
  claim every finding in result.findings {
    if finding is :shifted_values(shift) { shift.is_fair() }
  }

  claim every name, field in batch.profile.fields {
    rules.reports_losses(result, name, field, compared, options)
  }

  claim if rules.has_arrived_twice(batch, compared, history.latest_first(), options) {
    result.verdict == :unusual
  }

  claim every finding in result.findings {
    rules.is_true_of_copy(finding, batch, compared, history.latest_first())
  }

  claim every finding in result.findings {
    if rules.needs_key(finding) {
      batch.profile.rows > 0 and rules.has_key_history(batch.profile, compared, options)
    }
  }

  baseline = history.baseline(batch, options.window)
  ids = baseline.map(past => past.id)
  profile = batch.profile
  of_key = judge_key(history, batch, baseline, options)
  unjudged_key = if of_key.is_unjudged { key_of(profile) } else { [] }
  if baseline.size < options.min_history {
    return Report {
      verdict: :undecided,
      findings: [],
      unjudged: joined(profile.fields.keys(), unjudged_key),
      baseline: ids,
    }
  }

  var findings = List<Finding>(), unjudged = List<Text>()
  odd_volume = counts.check_volume(profile.rows, baseline.map(past => past.profile.rows), options)
  if odd_volume is some(found) { findings.push(:odd_volume(found)) }

  for name, _ in profile.fields {
    invariant every done, field in profile.fields {
      _rest.has(done)
        or has_noted_losses(findings, not unjudged.is_empty(), done, field, baseline, options)
    }

    invariant every done: Text {
      unjudged.has(done)
        == (not _rest.has(done) and rules.is_unjudged(done, profile, baseline, options))
    }

    invariant if findings.is_empty() and unjudged.is_empty() {
      passes_volume(profile, baseline, options) and every done, field in profile.fields {
        _rest.has(done)
          or profile.rows == 0
          or passes_field(done, field, profile.rows, rules.earlier(done, field, baseline), options)
      }
    }

    invariant if findings.is_empty() and unjudged.is_empty() {
      not rules.is_volume_under_floor(profile.rows, baseline.map(past => past.profile.rows))
        and every done, field in profile.fields {
          _rest.has(done)
            or not rules.is_field_under_floor(
              field,
              profile.rows,
              rules.earlier(done, field, baseline),
            )
        }
    }

    invariant odd_volume is none or not findings.is_empty()
    invariant if findings.is_empty() and unjudged.is_empty() {
      every done, field in profile.fields {
        _rest.has(done) or not rules.has_lost_large(done, field, baseline)
      }
    }

    invariant every finding in findings { not rules.needs_key(finding) }

    of_field = judge_field(name, profile, baseline, options, is_volume_odd: odd_volume is not none)
    proof appending_keeps_names(findings, of_field.findings)
    findings.append(of_field.findings)
    if of_field.is_unjudged { unjudged.push(name) }
  }

  proof appending_keeps_names(findings, of_key.findings)
  findings.append(of_key.findings)
  unjudged = joined(unjudged, unjudged_key)
  Report { verdict: verdict_of(findings.size, unjudged.size), findings, unjudged, baseline: ids }
}

fn key_of(profile: Profile) -> List<Text> { profile.records?.schema.key else [] }

// A column that's both a field and in the key is only listed once.
fn joined(fields: [Text], key: [Text]) -> List<Text> {
  claim every name: Text { result.has(name) == (fields.has(name) or key.has(name)) }
  claim result.is_empty() == (fields.is_empty() and key.is_empty())

  fields + key.filter(name => not fields.has(name))
}

// A finding stands whatever else is unknown, but a batch is only normal if all of it was judged.
table verdict_of(findings: Size, unjudged: Size) -> Verdict {
  0 | 0 => :normal
  0 | _ => :undecided
  _ | _ => :unusual
}

fn judge_key(history: History, batch: Batch, baseline: [read Batch], options: Options) -> Outcome {
  spec accepted = history.latest_first()

  claim every name: Text {
    (result.is_unjudged and key_of(batch.profile).has(name))
      == rules.is_unjudged_in_key(name, batch.profile, baseline, options)
  }

  claim if rules.has_arrived_twice(batch, baseline, accepted, options) {
    not result.findings.is_empty()
  }

  claim result.findings.is_empty()
    or (batch.profile.rows > 0 and rules.has_key_history(batch.profile, baseline, options))
  claim every finding in result.findings {
    rules.needs_key(finding) and finding.is_exact(batch.profile)
  }

  claim every finding in result.findings {
    rules.is_true_of_copy(finding, batch, baseline, accepted)
  }

  records = batch.profile.records else return Outcome {}
  if batch.profile.rows == 0 { return Outcome {} }
  past = past_repeats(batch.profile, baseline)
  if past.size < options.min_history { return Outcome { is_unjudged: true } }

  var findings = List<Finding>()
  if repeats.check(records, batch.profile.rows, past, options) is some(found) {
    findings.push(:repeated_keys(found))
  }

  Outcome { findings: findings + copies.check(batch, baseline, history.latest_first()) }
}

// Returns the repeats of each baseline batch that had rows and the same key.
fn past_repeats(profile: Profile, baseline: [read Batch]) -> List<Share> {
  claim result.size == baseline.count(then => rules.shares_key(then.profile, profile))
  claim if rules.has_first_repeat(profile, baseline) {
    every share in result { share.count == 0 }
  }

  claim if profile.records is some(records) and rules.has_too_many_repeats(profile, baseline) {
    every share in result {
      rules.has_quadrupled(records.repeats.count, profile.rows, share.count, share.rows)
    }
  }

  baseline.filter_map(batch => {
    records = try profile.records
    then = try batch.profile.records
    if batch.profile.rows == 0 or then.schema.key != records.schema.key { return none }
    Share { count: then.repeats.count, rows: batch.profile.rows }
  })
}

fn judge_field(
  name: Str,
  profile: Profile,
  baseline: [read Batch],
  options: Options,
  is_volume_odd: Bool,
) -> Outcome {
  require profile.fields.has(name)
  claim every finding in result.findings { finding.is_exact(profile) }
  claim every finding in result.findings { not rules.needs_key(finding) }
  claim every finding in result.findings { rules.counts_baseline(finding, profile, baseline) }
  claim every finding in result.findings {
    if finding is :shifted_values(shift) { shift.is_fair() }
  }

  claim if baseline.size >= options.min_history {
    result.is_unjudged == rules.is_unjudged(name, profile, baseline, options)
  }

  claim if result.findings.is_empty() and not result.is_unjudged {
    not rules.is_field_under_floor(
      profile.fields[name],
      profile.rows,
      rules.earlier(name, profile.fields[name], baseline),
    )
  }

  claim if result.findings.is_empty() and not result.is_unjudged and not is_volume_odd {
    not rules.has_lost_large(name, profile.fields[name], baseline)
  }

  claim if result.findings.is_empty() and not result.is_unjudged and profile.rows > 0 {
    passes_field(
      name,
      profile.fields[name],
      profile.rows,
      rules.earlier(name, profile.fields[name], baseline),
      options,
    )
  }

  claim has_noted_losses(
    result.findings,
    result.is_unjudged,
    name,
    profile.fields[name],
    baseline,
    options,
  )

  field = profile.fields[name]
  past = past_fields(name, field, baseline)
  proof categories.large_loss_is_under_floor(field, profile.rows, past)
  if profile.rows > 0 {
    if past.size < options.min_history { return Outcome { is_unjudged: true } }
    checked = check_field(name, profile, past, options)
    return Outcome {
      findings: checked.findings,
      is_unjudged: checked.is_unjudged
        or batches_to_judge(field, profile.rows, past) < options.min_history
        or (field.values is :numbers(numbers)
          and shifts.rests_on_young_groups(numbers, past, options)),
    }
  }

  // All that an empty batch says about its fields is that their categories are gone.
  :categories(by_category) = field.values else return Outcome {}
  prove by_category.is_empty()
  categories.check_empty(name, by_category, past, options, is_volume_odd)
}

// Returns the field as it was in each baseline batch that had rows, and had it as the same kind.
fn past_fields(name: Str, field: Field, baseline: [read Batch]) -> List<PastField> {
  claim identical(result, rules.earlier(name, field, baseline))
  claim every then in result {
    every _, count in rules.categories_of(then.field) { 0 < count <= then.rows - then.field.blanks }
  }

  var past = List<PastField>()
  for batch in baseline {
    then = batch.profile.fields.get(name) else continue
    if batch.profile.rows > 0 and then.values.kind() == field.values.kind() {
      past.push(PastField { rows: batch.profile.rows, field: then })
    }
  }

  past
}

// Numbers can only be compared with the batches that had some, and so can values that look frozen.
fn batches_to_judge(field: Field, rows: Size, past: [PastField]) -> Size {
  if has_numbers(field) {
    past.count(then => has_numbers(then.field))
  } else if looks_frozen(field, rows, past) {
    past.count(then => then.had_values())
  } else {
    past.size
  }
}

// A value or two, or a flag that has never varied, shouldn't hold back a field that's seldom
// filled.
fn looks_frozen(field: Field, rows: Size, past: [PastField]) -> Bool {
  has_varied = past.any(then => then.had_values() and then.field.sole_value is none)
  has_varied and field.sole_value is not none and rows - field.blanks >= 3
}

fn has_numbers(field: Field) -> Bool {
  field.values is :numbers(numbers) and numbers.all is not none
}

fn past_numbers(past: [PastField]) -> List<Numbers> {
  past.filter_map(then => match then.field.values {
    :numbers(numbers) if numbers.all is not none => numbers
    else => none
  })
}

fn check_field(name: Str, profile: Profile, past: [PastField], options: Options) -> Outcome {
  require profile.fields.has(name)
  claim every finding in result.findings { finding.is_exact(profile) }
  claim every finding in result.findings { not rules.needs_key(finding) }
  claim every finding in result.findings {
    if finding is :vanished_category(found) {
      found.field == name and rules.counts_batches(finding, past)
    }
  }

  claim every finding in result.findings {
    if finding is :shifted_values(shift) { shift.is_fair() }
  }

  claim if profile.fields[name].values is :categories(by_category)
      and rules.deciding(past).size >= options.min_history
      and rules.has_lost_many(by_category, rules.deciding(past)) {
    not result.findings.is_empty()
      and rules.names_lost(result.findings, name, by_category, rules.deciding(past))
  }

  claim if rules.are_values_under_floor(
    profile.rows - profile.fields[name].blanks,
    profile.rows,
    past,
  ) {
    not result.findings.is_empty()
  }

  claim if rules.deciding(past).size >= options.min_history
      and rules.is_field_under_floor(profile.fields[name], profile.rows, past) {
    not result.findings.is_empty()
  }

  claim if result.findings.is_empty()
      and batches_to_judge(profile.fields[name], profile.rows, past) >= options.min_history {
    passes_field(name, profile.fields[name], profile.rows, past, options)
  }

  field = profile.fields[name]
  var findings = List<Finding>(), is_unjudged = false
  if counts.check_blanks(name, field.blanks, profile.rows, past, options) is some(found) {
    findings.push(:odd_blanks(found))
  }

  if counts.check_frozen(name, field, profile.rows, past, options) is some(found) {
    findings.push(:frozen_field(found))
  }

  if field.values is :categories(by_category) {
    checked = categories.check(name, by_category, profile.rows, past, options)
    findings.append(checked.findings)
    is_unjudged = checked.is_unjudged
  }

  earlier = past_numbers(past)
  if field.values is :numbers(numbers)
      and numbers.all is some(all)
      and earlier.size >= options.min_history {
    if shifts.check(name, numbers, earlier, options) is some(shift) {
      findings.push(:shifted_values(shift))
    }

    if ranges.check(name, all, earlier.filter_map(then => then.all), options) is some(found) {
      findings.push(:odd_range(found))
    }
  }

  Outcome { findings, is_unjudged }
}

// No check was skipped: the volume's and those of each field were all made, and found nothing.
pub spec fn passes_every_check(profile: Profile, baseline: [read Batch], options: Options) -> Bool {
  passes_volume(profile, baseline, options) and every name, field in profile.fields {
    profile.rows == 0
      or passes_field(name, field, profile.rows, rules.earlier(name, field, baseline), options)
  }
}

spec fn passes_volume(profile: Profile, baseline: [read Batch], options: Options) -> Bool {
  counts.check_volume(profile.rows, baseline.map(past => past.profile.rows), options) is none
}

spec fn passes_field(
  name: Str,
  field: Field,
  rows: Size,
  past: [PastField],
  options: Options,
) -> Bool {
  opaque

  counts.check_blanks(name, field.blanks, rows, past, options) is none
    and counts.check_frozen(name, field, rows, past, options) is none
    and match field.values {
      :categories(by_category) =>
        categories.check(name, by_category, rows, past, options).findings.is_empty()
      :numbers(numbers) => if numbers.all is some(all) {
        earlier = past_numbers(past)
        shifts.check(name, numbers, earlier, options) is none
          and ranges.check(name, all, earlier.filter_map(then => then.all), options) is none
      }
      :texts => true
    }
}
