// Runs the checks on one of a batch's fields.

import ./categories
import ./counts
import ./finding { Finding }
import ./history { Batch }
import ./numbers
import ./outcome { Outcome }
import ./profile { Field, PastField, Profile }
import ./rules
import ./usual { Options }

// This is for a batch that has rows.
pub fn check(name: Str, profile: Profile, baseline: [read Batch], options: Options) -> Outcome {
  spec checked = profile.fields[name]
  spec compared = rules.earlier(name, checked, baseline)

  proved require profile.fields.has(name) and profile.rows > 0
  claim every finding in result.findings { is_true_of_field(finding, profile, baseline) }
  claim if baseline.size >= options.min_history {
    result.is_unjudged == rules.is_unjudged(name, profile, baseline, options)
  }

  claim has_noted_losses(result.findings, result.is_unjudged, name, checked, baseline, options)

  // A count under its floor is reported, unless too few batches decide what that floor is.
  claim if rules.is_field_under_floor(checked, profile.rows, compared) {
    not result.findings.is_empty()
      or (result.is_unjudged and rules.deciding(compared).size < options.min_history)
  }

  claim if result.findings.is_empty() and not result.is_unjudged {
    passes(name, checked, profile.rows, compared, options)
  }

  (field, rows) = (profile.fields[name], profile.rows)
  past = past_fields(name, field, baseline)
  if past.size < options.min_history { return Outcome { is_unjudged: true } }

  var findings = List<Finding>()
  if counts.check_blanks(name, field.blanks, rows, past, options) is some(found) {
    findings.push(:odd_blanks(found))
  }

  if counts.check_frozen(name, field, rows, past, options) is some(found) {
    findings.push(:frozen_field(found))
  }

  of_values = match field.values {
    :categories(by_category) => categories.check(name, by_category, rows, past, options)
    :numbers(summaries) => numbers.check(name, summaries, past, options)
    :texts => Outcome {}
  }

  is_unjudged = of_values.is_unjudged or counts.may_be_frozen(field, rows, past, options)
  Outcome { findings: findings + of_values.findings, is_unjudged }
}

// All that an empty batch says about its fields is that their categories are gone.
pub fn check_empty(
  name: Str,
  profile: Profile,
  baseline: [read Batch],
  options: Options,
  is_volume_odd: Bool,
) -> Outcome {
  spec checked = profile.fields[name]

  proved require profile.fields.has(name) and profile.rows == 0
  claim every finding in result.findings { is_true_of_field(finding, profile, baseline) }
  claim if baseline.size >= options.min_history {
    result.is_unjudged == rules.is_unjudged(name, profile, baseline, options)
  }

  claim has_noted_losses(result.findings, result.is_unjudged, name, checked, baseline, options)
  claim if rules.has_lost_large(name, checked, baseline) {
    not result.findings.is_empty() or result.is_unjudged or is_volume_odd
  }

  field = profile.fields[name]
  :categories(by_category) = field.values else return Outcome {}
  categories.check_empty(
    name,
    by_category,
    past_fields(name, field, baseline),
    options,
    is_volume_odd,
  )
}

// Returns the field as it was in each baseline batch that had rows, and had it as the same kind.
fn past_fields(name: Str, field: Field, baseline: [read Batch]) -> List<PastField> {
  claim identical(result, rules.earlier(name, field, baseline))
  claim every then in result {
    every _, count in rules.categories_of(then.field) { 0 < count <= then.rows - then.field.blanks }
  }

  claim every then in result {
    if field.values is :numbers(_) { rules.has_a_number(then.field) == then.had_values() }
  }

  var past = List<PastField>()
  for batch in baseline {
    then = batch.profile.fields.get(name) else continue
    if batch.profile.rows > 0 and then.values.kind() == field.values.kind() {
      past.push(PastField { rows: batch.profile.rows, field: then })
    }
  }

  past
}

// Its counts are exact, it needs no key, and if it's a shift its cause is fair.
pub spec fn is_true_of_field(finding: Finding, profile: Profile, baseline: [read Batch]) -> Bool {
  finding.is_exact(profile)
    and rules.counts_baseline(finding, profile, baseline)
    and not rules.needs_key(finding)
    and if finding is :shifted_values(shift) { shift.is_fair() }
}

// If the field has lost many categories, each is named, or else it's unjudged.
pub spec fn has_noted_losses(
  findings: [Finding],
  is_any_unjudged: Bool,
  name: Str,
  field: Field,
  baseline: [read Batch],
  options: Options,
) -> Bool {
  past = rules.deciding(rules.earlier(name, field, baseline))
  if field.values is :categories(by_category) and rules.has_lost_many(by_category, past) {
    if past.size >= options.min_history {
      not findings.is_empty() and rules.names_lost(findings, name, by_category, past)
    } else {
      is_any_unjudged
    }
  }
}

// Every check for the field's kind was made, and found nothing.
pub spec fn passes(
  name: Str,
  field: Field,
  rows: Size,
  past: [PastField],
  options: Options,
) -> Bool {
  opaque

  counts.check_blanks(name, field.blanks, rows, past, options) is none
    and counts.check_frozen(name, field, rows, past, options) is none
    and match field.values {
      :categories(by_category) =>
        categories.check(name, by_category, rows, past, options).findings.is_empty()
      :numbers(summaries) => numbers.passes(name, summaries, past, options)
      :texts => true
    }
}
