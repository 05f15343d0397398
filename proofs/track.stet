// What it means for tracks to be those of some earlier batches.

part of track

pub spec fn Track.follows(self, past: [PastField]) -> Bool {
  @counts == past.map(then => categories_of(then.field).get(@category) else 0)
}

pub spec fn is_known(category: Str, counts: Map<Text, Size>, past: [PastField]) -> Bool {
  counts.has(category) or any then in past { categories_of(then.field).has(category) }
}

pub spec fn are_for_each_category(
  tracks: [Track],
  counts: Map<Text, Size>,
  past: [PastField],
) -> Bool {
  opaque

  tracks.all_distinct(track => track.category) and every category: Text {
    is_known(category, counts, past) == any track in tracks { track.category == category }
  }
}

pub spec fn Track.counts_batches(self, past: [PastField]) -> Bool {
  @counts.size == past.size
    and @counts.size - @counts.count(count => count == 0)
      == past.count(then => not lacks(categories_of(then.field), @category))
}

pub proof fn track_counts_batches(track: Track, past: [PastField]) {
  require track.follows(past)
  claim track.counts_batches(past)
}
