// Ties the findings about tracks to the rules of rules.stet.

part of categories

// They have each category that's under its floor or among many, and only ones that have a track.
spec fn Shortfalls.are_complete(
  self,
  counts: Map<Text, Size>,
  rows: Int,
  deciding: [PastField],
) -> Bool {
  (every category, _ in @floors { is_known(category, counts, deciding) }) and every category: Text {
    if must_fall_short(category, counts, rows, deciding, @are_many_absent) { @floors.has(category) }
  }
}

spec fn must_fall_short(
  category: Str,
  counts: Map<Text, Size>,
  rows: Int,
  deciding: [PastField],
  are_many_absent: Bool,
) -> Bool {
  rules.is_category_under_floor(category, counts, rows, deciding)
    or (are_many_absent and rules.is_regular(category, deciding) and lacks(counts, category))
}

// Leaving out blank nights leaves no category without a track.
proof fn deciding_are_known(counts: Map<Text, Size>, past: [PastField]) {
  claim every category: Text {
    if is_known(category, counts, rules.deciding(past)) { is_known(category, counts, past) }
  }
}

proof fn many_include_one(counts: Map<Text, Size>, deciding: [PastField]) {
  claim if rules.has_lost_many(counts, deciding) {
    any category in rules.regular(deciding) { lacks(counts, category) }
  }

  claim every category in rules.regular(deciding) {
    rules.is_regular(category, deciding) and is_known(category, counts, deciding)
  }
}

proof fn regular_are_tracked(tracks: [Track], counts: Map<Text, Size>, deciding: [PastField]) {
  require every track in tracks { track.follows(deciding) }
  require are_for_each_category(tracks, counts, deciding)
  claim every category in rules.regular(deciding) {
    any track in tracks { track.category == category and track.is_regular() }
  }

  prove every track in tracks {
    if rules.is_regular(track.category, deciding) { track.is_regular() }
  }
}

// A blank night has no categories, so none is large unless such nights were left out.
proof fn large_tracks(tracks: [Track], counts: Map<Text, Size>, past: [PastField]) {
  require is_plainly_empty(counts, past)
  require every track in tracks { track.follows(rules.deciding(past)) }
  require are_for_each_category(tracks, counts, rules.deciding(past))
  claim tracks.any(is_large) == rules.lacks_large_category(counts, past)

  prove every track in tracks {
    is_large(track)
      == (2 * past.count(then => then.field.blanks < then.rows) > past.size
        and rules.is_large(track.category, past))
  } by {
    large_track(track, counts, past)
  }
}

proof fn large_track(track: Track, counts: Map<Text, Size>, past: [PastField]) {
  require is_plainly_empty(counts, past), track.follows(rules.deciding(past))
  require is_known(track.category, counts, rules.deciding(past))
  claim is_large(track)
    == (2 * past.count(then => then.field.blanks < then.rows) > past.size
      and rules.is_large(track.category, past))

  prove not past.is_empty()
}

// A batch with rows that lacks a large category is under its floor, and an empty one has no floors.
pub proof fn large_loss_is_under_floor(field: Field, rows: Size, past: [PastField]) {
  claim if rows == 0 {
    field.blanks > 0 or not rules.is_field_under_floor(field, rows, past)
  } else if field.values is :categories(counts) and rules.lacks_large_category(counts, past) {
    rules.is_field_under_floor(field, rows, past)
  }

  if rows > 0 and field.values is :categories(counts) and rules.lacks_large_category(counts, past) {
    prove every category: Text {
      if lacks(counts, category) and rules.is_large(category, past) {
        rules.is_category_under_floor(category, counts, rows, rules.deciding(past))
      }
    }
  }
}
