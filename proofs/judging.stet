// What the loop in `judge` has done for each field so far.

part of judging

spec fn has_noted_losses(
  findings: [Finding],
  is_any_unjudged: Bool,
  name: Str,
  field: Field,
  baseline: [read Batch],
  options: Options,
) -> Bool {
  past = rules.deciding(rules.earlier(name, field, baseline))
  if field.values is :categories(by_category) and rules.has_lost_many(by_category, past) {
    if past.size >= options.min_history {
      not findings.is_empty() and rules.names_lost(findings, name, by_category, past)
    } else {
      is_any_unjudged
    }
  }
}

proof fn appending_keeps_names(first: [Finding], second: [Finding]) {
  claim every name: Text {
    every category: Text {
      if rules.names(first, name, category) or rules.names(second, name, category) {
        rules.names(first + second, name, category)
      }
    }
  }
}
