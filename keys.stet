// Runs the checks that need a key, once that key has enough history.

import ./copies
import ./finding { Finding }
import ./history { Batch, History }
import ./outcome { Outcome }
import ./profile { Profile }
import ./repeats
import ./rules
import ./usual { Options, Share }

pub fn check(history: History, batch: Batch, baseline: [read Batch], options: Options) -> Outcome {
  spec accepted = history.latest_first()

  claim every name: Text {
    (result.is_unjudged and columns_of(batch.profile).has(name))
      == rules.is_unjudged_in_key(name, batch.profile, baseline, options)
  }

  claim if rules.has_arrived_twice(batch, baseline, accepted, options) {
    not result.findings.is_empty()
  }

  claim result.findings.is_empty()
    or (batch.profile.rows > 0 and rules.has_key_history(batch.profile, baseline, options))
  claim every finding in result.findings {
    rules.needs_key(finding) and finding.is_exact(batch.profile)
  }

  claim every finding in result.findings {
    rules.is_true_of_copy(finding, batch, baseline, accepted)
  }

  records = batch.profile.records else return Outcome {}
  if batch.profile.rows == 0 { return Outcome {} }
  past = past_repeats(batch.profile, baseline)
  if past.size < options.min_history { return Outcome { is_unjudged: true } }

  var findings = List<Finding>()
  if repeats.check(records, batch.profile.rows, past, options) is some(found) {
    findings.push(:repeated_keys(found))
  }

  Outcome { findings: findings + copies.check(batch, baseline, history.latest_first()) }
}

pub fn columns_of(profile: Profile) -> List<Text> { profile.records?.schema.key else [] }

// Returns the repeats of each baseline batch that had rows and the same key.
fn past_repeats(profile: Profile, baseline: [read Batch]) -> List<Share> {
  claim result.size == baseline.count(then => rules.shares_key(then.profile, profile))
  claim if rules.has_first_repeat(profile, baseline) {
    every share in result { share.count == 0 }
  }

  claim if profile.records is some(records) and rules.has_too_many_repeats(profile, baseline) {
    every share in result {
      rules.has_quadrupled(records.repeats.count, profile.rows, share.count, share.rows)
    }
  }

  baseline.filter_map(batch => {
    records = try profile.records
    then = try batch.profile.records
    if batch.profile.rows == 0 or then.schema.key != records.schema.key { return none }
    Share { count: then.repeats.count, rows: batch.profile.rows }
  })
}
