// Finds the categories that have vanished, and those with far too many or too few rows.

part proofs/categories

import ./absences { is_plainly_empty }
import ./finding { Finding, OddCategory, VanishedCategory }
import ./floors
import ./peers { Peer, shared_variations }
import ./profile { Field, PastField }
import ./rules { categories_of, counts_batches, lacks, names_lost }
import ./track {
  Track, are_for_each_category, counts_in, is_known, track_counts_batches, track_of, tracks_of,
}
import ./usual { Options, Usual, share_level, telling_rows }

// Whether every night with values had enough of its rows to give it a floor.
fn is_large(track: Track, past: [PastField]) -> Bool {
  claim result == rules.is_large(track.category, past)

  past.all(then => {
    not then.had_values() or (counts_in(then).get(track.category) else 0) >= floors.least_with_floor
  })
}

fn is_under_floor(track: Track, counts: Map<Text, Size>, rows: Size, past: [PastField]) -> Bool {
  claim if track.follows(past) {
    result == rules.is_category_under_floor(track.category, counts, rows, past)
  }

  (counts.get(track.category) else 0) < floors.of_part(track.shares(past), rows)
}

fn vanished(track: Track, field: Str) -> Finding {
  :vanished_category(VanishedCategory {
    field,
    category: track.category,
    seen_in: track.counts.size - track.absences(),
    batches: track.counts.size,
    median_rows: track.typical(),
  })
}

pub fn check(
  field: Str,
  counts: Map<Text, Size>,
  rows: Size,
  past: [PastField],
  options: Options,
) -> List<Finding> {
  claim every finding in result { finding.counts_category(field, counts, rows) }
  claim every finding in result { counts_batches(finding, past) }
  claim if rules.deciding(past).size >= options.min_history
      and rules.has_lost_many(counts, rules.deciding(past)) {
    names_lost(result, field, counts, rules.deciding(past)) and not result.is_empty()
  }

  claim every category: Text {
    if rules.deciding(past).size >= options.min_history
        and rules.is_category_under_floor(category, counts, rows, rules.deciding(past)) {
      not result.is_empty()
    }
  }

  tracks = tracks_of(counts, past)
  deciding = deciding_batches(past)
  are_many_lost = deciding.size >= options.min_history and has_lost_many(tracks, counts, past)
  usual = usual_counts(tracks, rows, past, options)
  var lost = lost_among(tracks, usual, counts, rows, past, options)
  if options.min_history <= deciding.size < past.size {
    lost.add_all(lost_since(deciding, counts, rows, options))
  }

  var findings = List<Finding>()
  for at, track in tracks {
    invariant every finding in findings {
      finding.counts_category(field, counts, rows) and counts_batches(finding, past)
    }

    invariant every each in tracks[..at] {
      if are_many_lost and is_lost_from(each, deciding, counts) {
        rules.names(findings, field, each.category)
      }
    }

    invariant every each in tracks[..at] {
      if lost.has(each.category) { not findings.is_empty() }
    }

    proof track_counts_batches(track, past)
    (category, count) = (track.category, counts.get(track.category) else 0)
    expected = usual[at]
    if count == 0 {
      if lost.has(category) or (are_many_lost and track.is_regular(deciding)) {
        findings.push(vanished(track, field))
      }
    } else if expected.excludes(F64(count))
        and moved_by_itself(F64(count), expected.median, track.typical()) {
      findings.push(:odd_category(OddCategory { field, category, count, rows, usual: expected }))
    } else if lost.has(category) {
      floor = floors.of_part(track_of(category, deciding).shares(deciding), rows)
      above_floor = Usual { ..expected, low: max(expected.low, F64(floor)) }
      findings.push(:odd_category(OddCategory { field, category, count, rows, usual: above_floor }))
    }
  }

  proof lost_tracks_are_named(tracks, findings, field, counts, past, deciding)
  findings
}

// Returns the categories that have vanished or are under their floor, each judged by itself.
fn lost_among(
  tracks: [Track],
  usual: [Usual],
  counts: Map<Text, Size>,
  rows: Size,
  past: [PastField],
  options: Options,
) -> Set<Text> {
  proved require every track in tracks { track.follows(past) }
  proved require are_for_each_category(tracks, counts, past)
  claim every category: Text {
    if rules.is_category_under_floor(category, counts, rows, past) { result.has(category) }
  }

  var lost = absences.beyond_chance(tracks, usual, counts, past.size, options)
  for at, track in tracks {
    invariant every each in tracks[..at] {
      if rules.is_category_under_floor(each.category, counts, rows, past) {
        lost.has(each.category)
      }
    }

    if is_under_floor(track, counts, rows, past) { lost.add(track.category) }
  }

  lost
}

// Returns the categories that would be lost if these were the only earlier batches.
fn lost_since(
  past: [PastField],
  counts: Map<Text, Size>,
  rows: Size,
  options: Options,
) -> Set<Text> {
  claim every category: Text {
    if rules.is_category_under_floor(category, counts, rows, past) { result.has(category) }
  }

  tracks = tracks_of(counts, past)
  if past.size >= 3 {
    return lost_among(
      tracks,
      usual_counts(tracks, rows, past, options),
      counts,
      rows,
      past,
      options,
    )
  }

  // So few have no typical deviation, and can't put a regular category's absence down to chance.
  lost = tracks.filter(track => {
    (track.is_absent(counts) and track.is_regular(past))
      or is_under_floor(track, counts, rows, past)
  })

  Set.of(lost.map(track => track.category))
}

// Whether the nights with values show a loss that `check` doesn't report, because they're too few.
pub fn has_unreported_loss(
  field: Str,
  counts: Map<Text, Size>,
  rows: Size,
  past: [PastField],
  options: Options,
) -> Bool {
  claim if result { rules.deciding(past).size < options.min_history <= past.size }
  claim every category: Text {
    if rules.deciding(past).size < options.min_history <= past.size
        and rules.is_category_under_floor(category, counts, rows, rules.deciding(past)) {
      result or not check(field, counts, rows, past, options).is_empty()
    }
  }

  deciding = deciding_batches(past)
  if not (deciding.size < options.min_history <= past.size) { return false }
  reported: List<Text> = check(field, counts, rows, past, options)
    .filter_map(finding => match finding {
      :vanished_category(found) => found.category
      :odd_category(found) => found.category
      else => none
    })

  not Set.of(reported).has_all(lost_since(deciding, counts, rows, options))
}

// An empty batch has no shares to compare, but it has lost every regular category. If they aren't
// many, the large ones are still named, unless an odd volume already shows that they're gone.
pub fn check_empty(
  field: Str,
  counts: Map<Text, Size>,
  past: [PastField],
  is_volume_odd: Bool,
) -> List<Finding> {
  claim every finding in result { finding.counts_category(field, counts, 0) }
  claim every finding in result { counts_batches(finding, past) }
  claim if is_plainly_empty(counts, past) {
    if rules.has_lost_many(counts, rules.deciding(past)) {
      names_lost(result, field, counts, rules.deciding(past)) and not result.is_empty()
    } else {
      result.is_empty() == (is_volume_odd or not rules.lacks_large_category(counts, past))
    }
  }

  tracks = tracks_of(counts, past)
  prove every track in tracks { track.counts_batches(past) }
  if not has_lost_many(tracks, counts, past) {
    if is_volume_odd { return [] }
    return large_absentees(counts, past).map(track => vanished(track, field))
  }

  deciding = deciding_batches(past)
  lost = tracks.filter(track => track.is_regular(deciding) and track.is_absent(counts))
  findings = lost.map(track => vanished(track, field))
  prove every track in tracks {
    if is_lost_from(track, deciding, counts) { rules.names(findings, field, track.category) }
  }

  proof lost_tracks_are_named(tracks, findings, field, counts, past, deciding)
  findings
}

// Whether an empty batch seems to lack a large category, but too few batches had values to say so.
pub fn may_lack_large(counts: Map<Text, Size>, past: [PastField], options: Options) -> Bool {
  claim result
    == (rules.deciding(past).size < options.min_history
      and rules.lacks_large_category(counts, past))

  deciding_batches(past).size < options.min_history and not large_absentees(counts, past).is_empty()
}

fn large_absentees(counts: Map<Text, Size>, past: [PastField]) -> List<Track> {
  claim every track in result { track.counts_batches(past) and lacks(counts, track.category) }
  claim result.is_empty() == not rules.lacks_large_category(counts, past)

  if 2 * past.count(then => then.had_values()) <= past.size { return [] }
  tracks_of(counts, past).filter(track => track.is_absent(counts) and is_large(track, past))
}

// Whether a batch seems to have lost many categories, but too few batches had values to say so.
pub fn may_have_lost_many(counts: Map<Text, Size>, past: [PastField], options: Options) -> Bool {
  claim if past.size >= 2 or is_plainly_empty(counts, past) {
    result
      == (rules.deciding(past).size < options.min_history
        and rules.has_lost_many(counts, rules.deciding(past)))
  }

  deciding_batches(past).size < options.min_history
    and has_lost_many(tracks_of(counts, past), counts, past)
}

// A night on which the field was wholly blank would leave no category regular. So such nights have
// no say in that, or in which are lost, unless they're at least half of the field's history.
fn deciding_batches(past: [PastField]) -> List<PastField> {
  claim identical(result, rules.deciding(past))

  with_values = past.filter(then => then.had_values())
  if 2 * with_values.size > past.size { with_values } else { copy past }
}

// Returns what to expect of each category in a batch that has `rows` in all.
fn usual_counts(tracks: [Track], rows: Size, past: [PastField], options: Options) -> List<Usual> {
  var levels = tracks.map(track => share_level(track.shares(past), rows))
  shared = shared_variations(levels.map(level => Peer {
    rows: level.median,
    variation: level.root_deviation,
  }))

  for at, edit level in levels { level.root_deviation = max(level.root_deviation, shared[at]) }
  strict = options.for_each_of(tracks.size)
  levels.map(level => level.usual(strict).at_most(rows))
}

// `tracks` follow all of `past`, and are only made again if some of it is left out, as that's slow.
fn has_lost_many(tracks: [Track], counts: Map<Text, Size>, past: [PastField]) -> Bool {
  proved require every track in tracks { track.follows(past) }
  proved require are_for_each_category(tracks, counts, past)
  claim if past.size >= 2 or is_plainly_empty(counts, past) {
    result == rules.has_lost_many(counts, rules.deciding(past))
  }

  deciding = deciding_batches(past)
  if deciding.size == past.size {
    proof absences.tracks_count_losses(tracks, counts, past)
    return absences.are_many(tracks, counts, past.size)
  }

  shorter = tracks_of(counts, deciding)

  // The same argument, on fewer batches.
  proof absences.tracks_count_losses(shorter, counts, deciding)
  absences.are_many(shorter, counts, deciding.size)
}

// When other categories vanish, this one's share grows though nothing has happened to it. So a
// change in its own count has to account for at least half of the surprise. No fall could do that
// in a batch of twice the usual size, so it's also enough to have lost half of its own rows.
fn moved_by_itself(count: F64, expected_by_share: F64, typical_count: F64) -> Bool {
  has_halved = count <= typical_count / 2.0 and typical_count - count > telling_rows
  (count - typical_count) / (count - expected_by_share) >= 0.5
    or (count < expected_by_share and has_halved)
}
