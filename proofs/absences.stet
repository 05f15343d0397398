// Shows that counting tracks gives the counts of categories and batches that rules.stet speaks of.

part of absences

// The batch has no categories, and the earlier ones list only those that had rows, so a
// blank night lists none.
pub spec fn is_plainly_empty(counts: Map<Text, Size>, past: [PastField]) -> Bool {
  counts.is_empty() and every then in past {
    every _, count in categories_of(then.field) { 0 < count <= then.rows - then.field.blanks }
  }
}

spec fn is_lost(track: Track, counts: Map<Text, Size>) -> Bool {
  not track.counts.has(0) and lacks(counts, track.category)
}

spec fn is_only_absent_from(track: Track, batch: Int) -> Bool {
  0 <= batch < track.counts.size
    and every at, count in track.counts { (count == 0) == (at == batch) }
}

spec fn tracks_have_lost_many(tracks: [Track], counts: Map<Text, Size>, batches: Int) -> Bool {
  lost = tracks.count(track => is_lost(track, counts))
  lost >= 5
    and 4 * lost >= tracks.count(track => not track.counts.has(0))
    and every batch in 0..batches {
      lost > 2 * tracks.count(track => is_only_absent_from(track, batch))
    }
}

// With one earlier batch, the code would count the categories that are new in this one as lacked.
// Only an empty batch is compared with so few.
proof fn tracks_count_losses(tracks: [Track], counts: Map<Text, Size>, past: [PastField]) {
  require every track in tracks { track.follows(past) }
  require are_for_each_category(tracks, counts, past)
  claim if past.size >= 2 or is_plainly_empty(counts, past) {
    tracks_have_lost_many(tracks, counts, past.size) == rules.has_lost_many(counts, past)
  }

  if past.size >= 2 or (past.size == 1 and is_plainly_empty(counts, past)) {
    regular_tracks(tracks, counts, past)
    prove every batch in 0..past.size {
      tracks.count(track => is_only_absent_from(track, batch))
        == rules.count_lost(categories_of(past[batch].field), past.without(batch))
    } by {
      absent_tracks(tracks, counts, past, batch)
    }
  }
}

proof fn regular_tracks(tracks: [Track], counts: Map<Text, Size>, past: [PastField]) {
  require every track in tracks { track.follows(past) }
  require are_for_each_category(tracks, counts, past), not past.is_empty()
  claim tracks.count(track => not track.counts.has(0)) == rules.regular(past).size
  claim tracks.count(track => is_lost(track, counts)) == rules.count_lost(counts, past)

  regular_is_listed(past)

  same_count(tracks, track => not track.counts.has(0), rules.regular(past), _ => true)
  same_count(
    tracks,
    track => is_lost(track, counts),
    rules.regular(past),
    category => lacks(counts, category),
  )
}

proof fn absent_tracks(tracks: [Track], counts: Map<Text, Size>, past: [PastField], batch: Int) {
  require every track in tracks { track.follows(past) }
  require are_for_each_category(tracks, counts, past), 0 <= batch < past.size
  require past.size >= 2 or is_plainly_empty(counts, past)
  claim tracks.count(track => is_only_absent_from(track, batch))
    == rules.count_lost(categories_of(past[batch].field), past.without(batch))

  others = past.without(batch)
  own = categories_of(past[batch].field)
  regular_is_listed(others)

  // Being absent from just this batch is being regular in the others, and lacked by this one.
  prove every track in tracks {
    is_only_absent_from(track, batch)
      == (lacks(own, track.category) and rules.is_regular(track.category, others))
  }

  same_count(
    tracks,
    track => is_only_absent_from(track, batch),
    rules.regular(others),
    category => lacks(own, category),
  )
}

proof fn regular_is_listed(past: [PastField]) {
  claim rules.regular(past).all_distinct(category => category)
  claim every category: Text {
    rules.regular(past).has(category) == rules.is_regular(category, past)
  }
}

proof fn same_count(
  tracks: [Track],
  picks_track: fn(Track) -> Bool,
  categories: [Text],
  picks: fn(Text) -> Bool,
) {
  require tracks.all_distinct(track => track.category),
    categories.all_distinct(category => category)
  require every track in tracks {
    picks_track(track) == (categories.has(track.category) and picks(track.category))
  }

  require every category in categories {
    any track in tracks { track.category == category }
  }

  claim tracks.count(picks_track) == categories.count(picks)

  pigeonhole(tracks.filter(picks_track), track => track.category, categories.filter(picks))
  pigeonhole(
    categories.filter(picks),
    category => category,
    tracks.filter(picks_track).map(track => track.category),
  )
}
