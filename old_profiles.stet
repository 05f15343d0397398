// The profiles that earlier releases saved, which still have to open. Each release added a member
// that's none by default, so there are three older forms, and each also lacks what came after it:
//
// 1. From before keys, with no `Profile.records`. It's like a profile whose schema has no key, so
//    it doesn't count toward a key's history, and is never the original of a copy.
// 2. From before numbers were compared by value, with no `Fingerprint.value_sum`. Its copies are
//    found by `match_as_spelled`.
// 3. From before typical sizes, with no `Summary.magnitudes`. It's like a profile whose values are
//    all 0, in that it doesn't count toward a typical size.
//
// A batch in the second or third form can be profiled and accepted again, by `is_form_of`.
// tests/old_profiles.tests tries all three.

import ./fingerprint { Fingerprint }
import ./profile { Field, Profile, Records }
import ./rules

// Whether `earlier` is `profile`, or what an earlier release kept of the same rows.
pub fn is_form_of(earlier: Profile, profile: Profile) -> Bool {
  claim result == rules.is_form_of(earlier, profile)

  earlier.rows == profile.rows
    and (earlier.fields == profile.fields or predate_magnitudes(earlier.fields, profile.fields))
    and (earlier.records == profile.records
      or earlier.records == without_value_sums(profile.records))
}

fn predate_magnitudes(earlier: Map<Text, Field>, fields: Map<Text, Field>) -> Bool {
  claim result == rules.predate_magnitudes(earlier, fields)

  earlier.all((name, _) => fields.has(name))
    and fields.all(
      (name, field) => earlier.get(name) is some(then) and then == without_magnitudes(field)
    )
}

fn without_magnitudes(take given: Field) -> Field {
  claim rules.is_without_magnitudes(result, old given)

  var field = given
  if edit field.values is :numbers(numbers) {
    if edit numbers.all is some(all) { all.magnitudes = none }
    for _, edit summary in numbers.groups { summary.magnitudes = none }
  }

  field
}

fn without_value_sums(take given: Records?) -> Records? {
  claim rules.is_without_value_sums(result, old given)

  var records = try given
  records.whole.value_sum = none
  for _, edit fingerprint in records.groups { fingerprint.value_sum = none }
  records
}

// For fingerprints of which one has no sum by value. Its rows can't be respelled, so they only
// match rows that are spelled alike, either as they came or in their shortest form.
pub fn match_as_spelled(first: Fingerprint, second: Fingerprint) -> Bool {
  first.hash_sum == second.hash_sum
    or first.value_sum == second.hash_sum
    or first.hash_sum == second.value_sum
}
