// Ties the findings about tracks to the rules of rules.stet.

part of categories

// They have each category that's under its floor or among many, and only ones that have a track.
spec fn Shortfalls.are_complete(
  self,
  counts: Map<Text, Size>,
  rows: Int,
  deciding: [PastField],
) -> Bool {
  (every category, _ in @floors { is_known(category, counts, deciding) }) and every category: Text {
    if rules.is_category_under_floor(category, counts, rows, deciding)
        or (@are_many_absent and rules.is_regular(category, deciding) and lacks(counts, category)) {
      @floors.has(category)
    }
  }
}

// A batch with rows that lacks a large category is under its floor, and an empty one has no floors.
pub proof fn large_loss_is_under_floor(field: Field, rows: Size, past: [PastField]) {
  claim if rows == 0 {
    field.blanks > 0 or not rules.is_field_under_floor(field, rows, past)
  } else if field.values is :categories(counts) and rules.lacks_large_category(counts, past) {
    rules.is_field_under_floor(field, rows, past)
  }

  if rows > 0 and field.values is :categories(counts) and rules.lacks_large_category(counts, past) {
    prove every category: Text {
      if lacks(counts, category) and rules.is_large(category, past) {
        rules.is_category_under_floor(category, counts, rows, rules.deciding(past))
      }
    }
  }
}
