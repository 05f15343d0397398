// Says which of a batch's columns are read, and as what.

// The columns to watch, by name. Any others are ignored.
pub data Schema {
  // Categories that also divide the rows into groups, one for each combination of their values.
  groups: List<Text> = [],
  // Fields whose values recur from batch to batch, such as a region or a status.
  categories: List<Text> = [],
  // Measurements that have a usual level, such as a price or a weight.
  numbers: List<Text> = [],
  // Fields whose values needn't recur, such as an id, a timestamp or a comment.
  texts: List<Text> = [],
  // Columns that together identify a record. They may also be in one of the lists above.
  key: List<Text> = [],
}

// Schemas that only differ in the order of their lists are equal once they're sorted.
internal fn Schema.sorted(self) -> Schema {
  Schema {
    groups: @groups.sorted(),
    categories: @categories.sorted(),
    numbers: @numbers.sorted(),
    texts: @texts.sorted(),
    key: @key.sorted(),
  }
}
