// Runs the checks on a number, and says whether it has enough history for them.

import ./finding { Finding }
import ./outcome { Outcome }
import ./profile { Group, Numbers, PastField }
import ./ranges
import ./rules
import ./shifts
import ./usual { Options, telling_rows }

// A number that has values can only be compared with the batches in which it had some.
pub fn check(field: Str, numbers: Numbers, past: [PastField], options: Options) -> Outcome {
  claim every finding in result.findings {
    match finding {
      :shifted_values(shift) => shift.field == field and shift.counts(numbers) and shift.is_fair()
      :odd_range(found) => found.field == field
        and numbers.all is some(all)
        and found.low == all.low
        and found.high == all.high
      else => false
    }
  }

  claim result.is_unjudged
    == (numbers.all is not none
      and (past.count(then => rules.has_a_number(then.field)) < options.min_history
        or rules.rests_on_young_groups(numbers, past, options)))
  claim if result.findings.is_empty() and not result.is_unjudged {
    passes(field, numbers, past, options)
  }

  all = numbers.all else return Outcome {}
  earlier = with_values(past)
  if earlier.size < options.min_history { return Outcome { is_unjudged: true } }

  var findings = List<Finding>()
  if shifts.check(field, numbers, earlier, options) is some(shift) {
    findings.push(:shifted_values(shift))
  }

  if ranges.check(field, all, earlier.filter_map(then => then.all), options) is some(found) {
    findings.push(:odd_range(found))
  }

  Outcome { findings, is_unjudged: rests_on_young_groups(numbers, past, options) }
}

fn with_values(past: [PastField]) -> List<Numbers> {
  past.filter_map(then => match then.field.values {
    :numbers(numbers) if numbers.all is not none => numbers
    else => none
  })
}

// Whether over a quarter of the values are in groups that would be judged alone, if they had enough
// history. A smaller part passes, so that one new store doesn't hold a feed back.
fn rests_on_young_groups(numbers: Numbers, past: [PastField], options: Options) -> Bool {
  claim result == rules.rests_on_young_groups(numbers, past, options)

  if numbers.grouped_by.is_empty() { return false }
  unchecked = numbers.groups.entry_list()
    .filter(
      entry => awaits_history(entry.key, entry.value.count, numbers.grouped_by, past, options)
    )
    .sum(entry => entry.value.count)
  4 * unchecked > (numbers.all?.count else 0)
}

// Whether a group has enough values to be judged alone, but too little history.
fn awaits_history(
  group: Group,
  values: Size,
  grouped_by: [Text],
  past: [PastField],
  options: Options,
) -> Bool {
  claim result == rules.awaits_history(group, values, grouped_by, past, options)

  if F64(values) < telling_rows { return false }

  // With many groups the lookups are slow, so they stop as soon as there's enough history.
  var seen = 0
  for then in past {
    if then.field.values is :numbers(numbers)
        and numbers.grouped_by == grouped_by
        and numbers.groups.has(group) {
      seen += 1
      if seen == options.min_history { return false }
    }
  }

  true
}

// Both checks were made, if the number has values, and found nothing.
pub spec fn passes(field: Str, numbers: Numbers, past: [PastField], options: Options) -> Bool {
  if numbers.all is some(all) {
    earlier = with_values(past)
    shifts.check(field, numbers, earlier, options) is none
      and ranges.check(field, all, earlier.filter_map(then => then.all), options) is none
  }
}
