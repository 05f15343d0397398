// Finds the categories that have vanished, and those with far too many or too few rows.
//
// A category is absent if the batch has none of its rows, and has vanished if that's reported.
// These are the rules, and the first that applies to a category settles it:
//
// 1. Going by all of the field's batches, it's absent beyond chance, or its count is a surprise.
// 2. Going by the deciding batches, which leave out a few blank nights, it falls short. That is,
//    it's under its floor, one of many that are absent, or absent beyond chance. So a floor and the
//    loss of many both outrank chance.
//
// With too few deciding batches, the second rule leaves the field unjudged and reports nothing. The
// loss of many does so even if the first rule has named them all.
//
// An empty batch has no shares to compare, so `check_empty` has rules of its own.

part proofs/categories

import ./absences { is_plainly_empty }
import ./finding { Finding, OddCategory, VanishedCategory }
import ./floors
import ./outcome { Outcome }
import ./peers { Peer, shared_variations }
import ./profile { Field, PastField }
import ./rules { counts_batches, lacks, names_lost }
import ./track { Track, are_for_each_category, is_known, track_counts_batches, track_of, tracks_of }
import ./usual { Options, Usual, share_level, telling_rows }

// `past` has to have `min_history` batches, counting the blank nights.
pub fn check(
  field: Str,
  counts: Map<Text, Size>,
  rows: Size,
  past: [PastField],
  options: Options,
) -> Outcome {
  spec can_decide = rules.deciding(past).size >= options.min_history

  claim every finding in result.findings { finding.counts_category(field, counts, rows) }
  claim every finding in result.findings { counts_batches(finding, past) }
  claim if can_decide and rules.has_lost_many(counts, rules.deciding(past)) {
    names_lost(result.findings, field, counts, rules.deciding(past))
      and not result.findings.is_empty()
  }

  claim every category: Text {
    if rules.is_category_under_floor(category, counts, rows, rules.deciding(past)) {
      not result.findings.is_empty() or (result.is_unjudged and not can_decide)
    }
  }

  claim if past.size >= options.min_history {
    result.is_unjudged
      == (not can_decide
        and (rules.has_lost_many(counts, rules.deciding(past))
          or rules.has_unreported_shortfall(result.findings, counts, rows, past, options)))
  }

  tracks = tracks_of(counts, past)
  usual = usual_counts(tracks, rows, past, options)
  missed = absences.beyond_chance(tracks, usual, counts, past.size, options)

  deciding = deciding_batches(past)
  has_history = deciding.size >= options.min_history
  shortfalls = if deciding.size == past.size {
    shortfalls_among(tracks, counts, rows, past, absences.are_many(tracks, counts, past), missed)
  } else {
    shortfalls_against(deciding, counts, rows, options)
  }

  var findings = List<Finding>(), is_unjudged = shortfalls.are_many_absent and not has_history
  for at, track in tracks {
    invariant every finding in findings {
      any each in tracks[..at] { rules.category_in(finding) == each.category }
    }

    invariant every each in tracks[..at] {
      if has_history and shortfalls.floors.has(each.category) {
        not findings.is_empty()
          and if lacks(counts, each.category) { rules.names(findings, field, each.category) }
      }
    }

    invariant is_unjudged
      == (not has_history
        and (shortfalls.are_many_absent or any each in tracks[..at] {
          shortfalls.floors.has(each.category) and not rules.mentions(findings, each.category)
        }))

    proof track_counts_batches(track, past)
    (category, count, expected) = (track.category, counts.get(track.category) else 0, usual[at])
    if count == 0 and missed.has(category) {
      findings.push(vanished(track, field))
    } else if count > 0 and is_odd(F64(count), expected, track) {
      findings.push(:odd_category(OddCategory { field, category, count, rows, usual: expected }))
    } else if shortfalls.floors.get(category) is some(floor) {
      if not has_history {
        is_unjudged = true
      } else if count == 0 {
        findings.push(vanished(track, field))
      } else {
        floored = Usual { ..expected, low: max(expected.low, F64(floor)) }
        findings.push(:odd_category(OddCategory { field, category, count, rows, usual: floored }))
      }
    }
  }

  proof deciding_are_known(counts, past)
  proof many_include_one(counts, deciding)
  prove every category, _ in shortfalls.floors {
    any track in tracks { track.category == category }
  }

  Outcome { findings, is_unjudged }
}

// An empty batch lacks every regular category. They've vanished if they're many. Otherwise the
// large ones have, unless an odd volume already shows that they're gone.
pub fn check_empty(
  field: Str,
  counts: Map<Text, Size>,
  past: [PastField],
  options: Options,
  is_volume_odd: Bool,
) -> Outcome {
  spec has_lost_many = rules.has_lost_many(counts, rules.deciding(past))
  spec lacks_large = rules.lacks_large_category(counts, past)

  proved require is_plainly_empty(counts, past)
  claim every finding in result.findings { finding.counts_category(field, counts, 0) }
  claim every finding in result.findings { counts_batches(finding, past) }
  claim if rules.deciding(past).size < options.min_history {
    result.is_unjudged == (has_lost_many or lacks_large)
  } else if has_lost_many {
    not result.is_unjudged
      and not result.findings.is_empty()
      and names_lost(result.findings, field, counts, rules.deciding(past))
  } else {
    not result.is_unjudged and result.findings.is_empty() == (is_volume_odd or not lacks_large)
  }

  deciding = deciding_batches(past)
  tracks = tracks_of(counts, deciding)
  are_many_absent = absences.are_many(tracks, counts, deciding)
  proof large_tracks(tracks, counts, past)
  if deciding.size < options.min_history {
    return Outcome { is_unjudged: are_many_absent or tracks.any(is_large) }
  }

  if is_volume_odd and not are_many_absent { return Outcome {} }
  findings = tracks.filter_map(track => {
    has_vanished = if are_many_absent { track.is_regular() } else { is_large(track) }
    if has_vanished { some(vanished(track_of(track.category, past), field)) } else { none }
  })

  proof many_include_one(counts, deciding)
  prove every track in tracks {
    if are_many_absent and track.is_regular() { rules.names(findings, field, track.category) }
  }

  proof regular_are_tracked(tracks, counts, deciding)
  Outcome { findings }
}

// A blank night would leave no category regular, and none with a floor. So such nights have no say
// in which fall short, unless they're at least half of the field's history.
fn deciding_batches(past: [PastField]) -> List<PastField> {
  claim identical(result, rules.deciding(past))

  with_values = past.filter(then => then.had_values())
  if 2 * with_values.size > past.size { with_values } else { copy past }
}

// What the deciding batches hold against this one.
pub data Shortfalls {
  are_many_absent: Bool,
  // Each category that falls short, with its floor. That's 0 if it has none.
  floors: Map<Text, Int>,
}

// Where blank nights were left out, the deciding batches need tracks and statistics of their own.
pub fn shortfalls_against(
  deciding: [PastField],
  counts: Map<Text, Size>,
  rows: Size,
  options: Options,
) -> Shortfalls {
  claim if deciding.size >= 2 {
    result.are_many_absent == rules.has_lost_many(counts, deciding)
  }

  claim (result.are_many_absent and deciding.size < options.min_history)
    or result.are_complete(counts, rows, deciding)

  tracks = tracks_of(counts, deciding)
  are_many_absent = absences.are_many(tracks, counts, deciding)

  // The field is then unjudged whatever else falls short, so the slow statistics can be skipped.
  if are_many_absent and deciding.size < options.min_history {
    return Shortfalls { are_many_absent, floors: Map() }
  }

  missed = if deciding.size >= 3 {
    usual = usual_counts(tracks, rows, deciding, options)
    absences.beyond_chance(tracks, usual, counts, deciding.size, options)
  } else {
    // So few have no typical deviation, and can't put a regular category's absence down to chance.
    absent = tracks.filter(track => track.is_regular() and track.is_absent(counts))
    Set.of(absent.map(track => track.category))
  }

  shortfalls_among(tracks, counts, rows, deciding, are_many_absent, missed)
}

// `tracks` follow the deciding batches, and `missed` are absent beyond chance by those.
fn shortfalls_among(
  tracks: [Track],
  counts: Map<Text, Size>,
  rows: Size,
  deciding: [PastField],
  are_many_absent: Bool,
  missed: Set<Text>,
) -> Shortfalls {
  proved require every track in tracks { track.follows(deciding) }
  proved require are_for_each_category(tracks, counts, deciding)
  claim result.are_many_absent == are_many_absent and result.are_complete(counts, rows, deciding)

  var shortfalls = Shortfalls { are_many_absent, floors: Map() }
  for at, track in tracks {
    invariant shortfalls.are_many_absent == are_many_absent
    invariant every category, _ in shortfalls.floors { is_known(category, counts, deciding) }
    invariant every each in tracks[..at] {
      if must_fall_short(each.category, counts, rows, deciding, are_many_absent) {
        shortfalls.floors.has(each.category)
      }
    }

    count = counts.get(track.category) else 0
    floor = floors.of_part(track.shares(deciding), rows)
    is_missed =
      count == 0 and ((are_many_absent and track.is_regular()) or missed.has(track.category))
    if count < floor or is_missed { shortfalls.floors[track.category] = floor }
  }

  shortfalls
}

// A large category is one that always had enough rows to give it a floor.
fn is_large(track: Track) -> Bool { track.counts.all(count => count >= floors.least_with_floor) }

// Returns what to expect of each category in a batch that has `rows` in all.
fn usual_counts(tracks: [Track], rows: Size, past: [PastField], options: Options) -> List<Usual> {
  var levels = tracks.map(track => share_level(track.shares(past), rows))
  shared = shared_variations(levels.map(level => Peer {
    rows: level.median,
    variation: level.root_deviation,
  }))

  for at, edit level in levels { level.root_deviation = max(level.root_deviation, shared[at]) }
  strict = options.for_each_of(tracks.size)
  levels.map(level => level.usual(strict).at_most(rows))
}

fn is_odd(count: F64, expected: Usual, track: Track) -> Bool {
  expected.excludes(count) and moved_by_itself(count, expected.median, track.typical())
}

// When other categories vanish, this one's share grows though nothing has happened to it. So a
// change in its own count has to account for at least half of the surprise. No fall could do that
// in a batch of twice the usual size, so it's also enough to have lost half of its own rows.
fn moved_by_itself(count: F64, expected_by_share: F64, typical_count: F64) -> Bool {
  has_halved = count <= typical_count / 2.0 and typical_count - count > telling_rows
  (count - typical_count) / (count - expected_by_share) >= 0.5
    or (count < expected_by_share and has_halved)
}

fn vanished(track: Track, field: Str) -> Finding {
  :vanished_category(VanishedCategory {
    field,
    category: track.category,
    seen_in: track.counts.size - track.absences(),
    batches: track.counts.size,
    median_rows: track.typical(),
  })
}
