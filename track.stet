// Follows each of a field's categories through its earlier batches.

part proofs/track

import ./profile { PastField }
import ./rules { categories_of, lacks }
import ./usual { Share, median }

// A category's rows in each of the earlier batches.
pub data Track { category: Text, counts: List<Size> }

pub fn Track.typical(self) -> F64 { median(@counts.map(count => F64(count))) }
pub fn Track.absences(self) -> Int { @counts.count(count => count == 0) }

// A regular category is one that all of the batches had.
pub fn Track.is_regular(self) -> Bool { not @counts.has(0) }

pub fn Track.is_absent(self, counts: Map<Text, Size>) -> Bool {
  (counts.get(@category) else 0) == 0
}

pub fn Track.shares(self, past: [PastField]) -> List<Share> {
  List.filled_by(past.size, at => Share { count: @counts[at], rows: past[at].rows })
}

// Returns a track for each category that's in this batch or the baseline, in order.
pub fn tracks_of(counts: Map<Text, Size>, past: [PastField]) -> List<Track> {
  claim every track in result { track.follows(past) }
  claim are_for_each_category(result, counts, past)

  var categories = Set.of(counts.keys())
  for at, then in past {
    invariant every category: Text {
      categories.has(category) == is_known(category, counts, past[..at])
    }

    for category, _ in counts_in(then) { categories.add(category) }
  }

  in_order = categories.keys().sorted()
  prove in_order.all_distinct(category => category)
  prove every category: Text { in_order.has(category) == is_known(category, counts, past) }
  in_order.map(category => track_of(category, past))
}

pub fn track_of(category: Str, past: [PastField]) -> Track {
  claim result.category == category and result.follows(past) and result.counts_batches(past)

  Track { category, counts: past.map(then => counts_in(then).get(category) else 0) }
}

fn counts_in(then: PastField) -> read Map<Text, Size> {
  :categories(counts) = then.field.values else panic("a field is only compared with its own kind")
  counts
}
