// Says whether the categories that a batch lacks are many, and which of them can't be chance.

part proofs/absences

import ./profile { PastField }
import ./rules { categories_of, lacks }
import ./track { Track, are_for_each_category }
import ./usual { Options, Usual, telling_rows, usual_count }

// Whether many of the regular categories are absent, as rule 6 of NOTES.md has it.
pub fn are_many(tracks: [Track], counts: Map<Text, Size>, past: [PastField]) -> Bool {
  proved require every track in tracks { track.follows(past) }
  proved require are_for_each_category(tracks, counts, past)
  claim if past.size >= 2 or is_plainly_empty(counts, past) {
    result == rules.has_lost_many(counts, past)
  }

  proof tracks_count_losses(tracks, counts, past)
  are_many_in(tracks, counts, past.size)
}

// This counts categories and not rows, since a few closures in the baseline can make the rows that
// go missing so erratic that no loss of them is a surprise.
fn are_many_in(tracks: [Track], counts: Map<Text, Size>, batches: Size) -> Bool {
  proved require every track in tracks { track.counts.size == batches }
  claim result == tracks_have_lost_many(tracks, counts, batches)

  var regular = 0, absent = 0, absent_before = List.filled(batches, 0)
  for at, track in tracks {
    invariant regular == tracks[..at].count(each => not each.counts.has(0))
    invariant absent == tracks[..at].count(each => is_lost(each, counts))
    invariant absent_before.size == batches
    invariant every batch in 0..batches {
      absent_before[batch] == tracks[..at].count(each => is_only_absent_from(each, batch))
    }

    if track.counts.find(0) is some(batch) {
      if track.absences() == 1 { absent_before[batch] += 1 }
    } else {
      regular += 1
      if track.is_absent(counts) { absent += 1 }
    }
  }

  absent >= 5 and 4 * absent >= regular and absent_before.all(before => absent > 2 * before)
}

// Returns the absent categories that these batches lead one to expect, each judged by itself.
// `usual` has what to expect of each track.
pub fn beyond_chance(
  tracks: [Track],
  usual: [Usual],
  counts: Map<Text, Size>,
  batches: Size,
  options: Options,
) -> Set<Text> {
  proved require every track in tracks { track.counts.size == batches }

  gaps = gaps_of(tracks, counts, batches, options)
  dropouts = dropouts_of(tracks, counts, batches)
  var missed = Set<Text>()
  for at, track in tracks {
    if track.is_absent(counts)
        and (usual[at].excludes(0.0) or is_dependable(track, gaps))
        and not is_absent_by_chance(track, dropouts) {
      missed.add(track.category)
    }
  }

  missed
}

// Whether a category was too dependable to be absent, going by its own rows.
fn is_dependable(track: Track, gaps: Gaps) -> Bool {
  if not track.is_regular() { return false }
  is_fixture = gaps.are_unheard_of and track.counts.min() == track.counts.max()
  track.typical() >= telling_rows or gaps.are_surprising or is_fixture
}

// How the absence of regular categories compares with earlier ones.
data Gaps {
  // No batch of the baseline lacked a category that all of the others had.
  are_unheard_of: Bool,
  // Together, the categories that only this batch lacks have too many rows to be chance.
  are_surprising: Bool,
}

// A field with many rare categories loses some every time, so this batch's absences are compared
// with what each earlier one lacked of the categories that all of the others had.
fn gaps_of(tracks: [Track], counts: Map<Text, Size>, batches: Size, options: Options) -> Gaps {
  proved require every track in tracks { track.counts.size == batches }

  var tonight = 0.0, before = List.filled(batches, 0.0)
  for track in tracks {
    if track.counts.find(0) is some(batch) {
      if track.absences() == 1 { before[batch] += track.typical() }
    } else if track.is_absent(counts) {
      tonight += track.typical()
    }
  }

  Gaps {
    are_unheard_of: before.all(rows => rows == 0.0),
    are_surprising: tonight > usual_count(before, options).high,
  }
}

// A category goes missing when a batch lacks it, and the one before had it. These are the typical
// rows of those that did, in ascending order, for each earlier batch and for this one.
data Dropouts { before: List<List<F64>>, tonight: List<F64> }

fn dropouts_of(tracks: [Track], counts: Map<Text, Size>, batches: Size) -> Dropouts {
  var before = List.filled(batches, List<F64>()), tonight = List<F64>()
  for track in tracks {
    is_absent = track.is_absent(counts)
    if not is_absent and track.is_regular() { continue }
    typical = track.typical()
    for at in 1..batches {
      if track.counts[at] == 0 and track.counts[at - 1] > 0 { before[at].push(typical) }
    }

    if is_absent and track.counts[batches - 1] > 0 { tonight.push(typical) }
  }

  for edit sizes in before { sizes.sort() }
  tonight.sort()
  Dropouts { before, tonight }
}

// Rows may come several at a time, so a category's own don't say how likely it is to have none.
// Others of its size do, unless far more of them are missing tonight than ever were.
fn is_absent_by_chance(track: Track, dropouts: Dropouts) -> Bool {
  typical = track.typical()
  var nights = 0, most = 0
  for at, sizes in dropouts.before {
    // Categories that were once lost together mustn't excuse each other.
    if track.counts[at] == 0 { continue }
    missing = count_near(typical, sizes)
    if missing > 0 { nights += 1 }
    most = max(most, missing)
  }

  nights >= max(track.counts.size / 4, 1) and count_near(typical, dropouts.tonight) <= 2 * most + 1
}

// Counts the sizes that are more than half of `size` and less than double it.
fn count_near(size: F64, ascending: [F64]) -> Int {
  larger = ascending[ascending.partition_point(other => other <= size / 2.0)..]
  larger.partition_point(other => other < 2.0 * size)
}
