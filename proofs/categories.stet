// Ties the findings about tracks to the rules of rules.stet.

part of categories

spec fn is_lost_from(track: Track, deciding: [PastField], counts: Map<Text, Size>) -> Bool {
  rules.is_regular(track.category, deciding) and lacks(counts, track.category)
}

proof fn lost_tracks_are_named(
  tracks: [Track],
  findings: [Finding],
  field: Str,
  counts: Map<Text, Size>,
  past: [PastField],
  deciding: [PastField],
) {
  require are_for_each_category(tracks, counts, past), identical(deciding, rules.deciding(past))
  claim if every track in tracks {
    if is_lost_from(track, deciding, counts) { rules.names(findings, field, track.category) }
  } {
    names_lost(findings, field, counts, deciding)
      and if rules.has_lost_many(counts, deciding) { not findings.is_empty() }
  }

  prove every category in rules.regular(deciding) { is_known(category, counts, past) }
}

// A batch with rows that lacks a large category is under its floor, and an empty one has no floors.
pub proof fn large_loss_is_under_floor(field: Field, rows: Size, past: [PastField]) {
  claim if rows == 0 {
    field.blanks > 0 or not rules.is_field_under_floor(field, rows, past)
  } else if field.values is :categories(counts) and rules.lacks_large_category(counts, past) {
    rules.is_field_under_floor(field, rows, past)
  }

  if rows > 0 and field.values is :categories(counts) and rules.lacks_large_category(counts, past) {
    prove every category: Text {
      if lacks(counts, category) and rules.is_large(category, past) {
        rules.is_category_under_floor(category, counts, rows, rules.deciding(past))
      }
    }
  }
}
