// Finds the categories that have vanished, and those with far too many or too few rows.

part proofs/categories

import ./finding { Finding, OddCategory, VanishedCategory }
import ./floors
import ./peers { Peer, shared_variations }
import ./profile { Field, PastField }
import ./rules { categories_of, counts_batches, lacks, names_lost }
import ./usual { Options, Share, Usual, median, share_level, telling_rows, usual_count }

// A category's rows in each batch of the baseline.
data Track { category: Text, counts: List<Size> }

fn Track.typical(self) -> F64 { median(@counts.map(count => F64(count))) }
fn Track.absences(self) -> Int { @counts.count(count => count == 0) }

// A regular category is one that all of the deciding batches had.
fn Track.is_regular(self, deciding: [PastField]) -> Bool {
  deciding.all(then => (counts_in(then).get(@category) else 0) > 0)
}

fn Track.is_absent(self, counts: Map<Text, Size>) -> Bool { (counts.get(@category) else 0) == 0 }

// Whether every night with values had enough of its rows to give it a floor.
fn Track.is_large(self, past: [PastField]) -> Bool {
  claim result == rules.is_large(@category, past)

  past.all(then => {
    not then.had_values() or (counts_in(then).get(@category) else 0) >= floors.least_with_floor
  })
}

fn Track.shares(self, past: [PastField]) -> List<Share> {
  List.filled_by(past.size, at => Share { count: @counts[at], rows: past[at].rows })
}

fn Track.is_under_floor(self, counts: Map<Text, Size>, rows: Size, past: [PastField]) -> Bool {
  claim if @follows(past) {
    result == rules.is_category_under_floor(@category, counts, rows, past)
  }

  (counts.get(@category) else 0) < floors.of_part(@shares(past), rows)
}

fn Track.vanished(self, field: Str) -> Finding {
  :vanished_category(VanishedCategory {
    field,
    category: @category,
    seen_in: @counts.size - @absences(),
    batches: @counts.size,
    median_rows: @typical(),
  })
}

pub fn check(
  field: Str,
  counts: Map<Text, Size>,
  rows: Size,
  past: [PastField],
  options: Options,
) -> List<Finding> {
  claim every finding in result { finding.counts_category(field, counts, rows) }
  claim every finding in result { counts_batches(finding, past) }
  claim if rules.deciding(past).size >= options.min_history
      and rules.has_lost_many(counts, rules.deciding(past)) {
    names_lost(result, field, counts, rules.deciding(past)) and not result.is_empty()
  }

  claim every category: Text {
    if rules.deciding(past).size >= options.min_history
        and rules.is_category_under_floor(category, counts, rows, rules.deciding(past)) {
      not result.is_empty()
    }
  }

  tracks = tracks_of(counts, past)
  deciding = deciding_batches(past)
  are_many_lost = deciding.size >= options.min_history and has_lost_many(tracks, counts, past)
  usual = usual_counts(tracks, rows, past, options)
  var lost = lost_among(tracks, usual, counts, rows, past, options)
  if options.min_history <= deciding.size < past.size {
    lost.add_all(lost_since(deciding, counts, rows, options))
  }

  var findings = List<Finding>()
  for at, track in tracks {
    invariant every finding in findings {
      finding.counts_category(field, counts, rows) and counts_batches(finding, past)
    }

    invariant every each in tracks[..at] {
      if are_many_lost and each.is_lost_from(deciding, counts) {
        rules.names(findings, field, each.category)
      }
    }

    invariant every each in tracks[..at] {
      if lost.has(each.category) { not findings.is_empty() }
    }

    proof track_counts_batches(track, past)
    (category, count) = (track.category, counts.get(track.category) else 0)
    expected = usual[at]
    if count == 0 {
      if lost.has(category) or (are_many_lost and track.is_regular(deciding)) {
        findings.push(track.vanished(field))
      }
    } else if expected.excludes(F64(count))
        and moved_by_itself(F64(count), expected.median, track.typical()) {
      findings.push(:odd_category(OddCategory { field, category, count, rows, usual: expected }))
    } else if lost.has(category) {
      floor = floors.of_part(track_of(category, deciding).shares(deciding), rows)
      above_floor = Usual { ..expected, low: max(expected.low, F64(floor)) }
      findings.push(:odd_category(OddCategory { field, category, count, rows, usual: above_floor }))
    }
  }

  proof lost_tracks_are_named(tracks, findings, field, counts, past, deciding)
  findings
}

// Returns the categories that have vanished or are under their floor, each judged by itself.
fn lost_among(
  tracks: [Track],
  usual: [Usual],
  counts: Map<Text, Size>,
  rows: Size,
  past: [PastField],
  options: Options,
) -> Set<Text> {
  proved require every track in tracks { track.follows(past) }
  proved require are_for_each_category(tracks, counts, past)
  claim every category: Text {
    if rules.is_category_under_floor(category, counts, rows, past) { result.has(category) }
  }

  losses = losses_of(tracks, counts, past.size, options)
  dropouts = dropouts_of(tracks, counts, past.size)
  var lost = Set<Text>()
  for at, track in tracks {
    invariant every each in tracks[..at] {
      if rules.is_category_under_floor(each.category, counts, rows, past) {
        lost.has(each.category)
      }
    }

    has_vanished = track.is_absent(counts)
      and (usual[at].excludes(0.0) or is_missed(track, losses))
      and not is_absent_by_chance(track, dropouts)
    if has_vanished or track.is_under_floor(counts, rows, past) { lost.add(track.category) }
  }

  lost
}

// Returns the categories that would be lost if these were the only earlier batches.
fn lost_since(
  past: [PastField],
  counts: Map<Text, Size>,
  rows: Size,
  options: Options,
) -> Set<Text> {
  claim every category: Text {
    if rules.is_category_under_floor(category, counts, rows, past) { result.has(category) }
  }

  tracks = tracks_of(counts, past)
  if past.size >= 3 {
    return lost_among(
      tracks,
      usual_counts(tracks, rows, past, options),
      counts,
      rows,
      past,
      options,
    )
  }

  // So few have no typical deviation, and can't put a regular category's absence down to chance.
  lost = tracks.filter(track => {
    (track.is_absent(counts) and track.is_regular(past)) or track.is_under_floor(counts, rows, past)
  })

  Set.of(lost.map(track => track.category))
}

// Whether the nights with values show a loss that `check` doesn't report, because they're too few.
pub fn has_unreported_loss(
  field: Str,
  counts: Map<Text, Size>,
  rows: Size,
  past: [PastField],
  options: Options,
) -> Bool {
  claim if result { rules.deciding(past).size < options.min_history <= past.size }
  claim every category: Text {
    if rules.deciding(past).size < options.min_history <= past.size
        and rules.is_category_under_floor(category, counts, rows, rules.deciding(past)) {
      result or not check(field, counts, rows, past, options).is_empty()
    }
  }

  deciding = deciding_batches(past)
  if not (deciding.size < options.min_history <= past.size) { return false }
  reported: List<Text> = check(field, counts, rows, past, options)
    .filter_map(finding => match finding {
      :vanished_category(found) => found.category
      :odd_category(found) => found.category
      else => none
    })

  not Set.of(reported).has_all(lost_since(deciding, counts, rows, options))
}

// An empty batch has no shares to compare, but it has lost every regular category. If they aren't
// many, the large ones are still named, unless an odd volume already shows that they're gone.
pub fn check_empty(
  field: Str,
  counts: Map<Text, Size>,
  past: [PastField],
  is_volume_odd: Bool,
) -> List<Finding> {
  claim every finding in result { finding.counts_category(field, counts, 0) }
  claim every finding in result { counts_batches(finding, past) }
  claim if is_plainly_empty(counts, past) {
    if rules.has_lost_many(counts, rules.deciding(past)) {
      names_lost(result, field, counts, rules.deciding(past)) and not result.is_empty()
    } else {
      result.is_empty() == (is_volume_odd or not rules.lacks_large_category(counts, past))
    }
  }

  tracks = tracks_of(counts, past)
  prove every track in tracks { track.counts_batches(past) }
  if not has_lost_many(tracks, counts, past) {
    if is_volume_odd { return [] }
    return large_absentees(counts, past).map(track => track.vanished(field))
  }

  deciding = deciding_batches(past)
  lost = tracks.filter(track => track.is_regular(deciding) and track.is_absent(counts))
  findings = lost.map(track => track.vanished(field))
  prove every track in tracks {
    if track.is_lost_from(deciding, counts) { rules.names(findings, field, track.category) }
  }

  proof lost_tracks_are_named(tracks, findings, field, counts, past, deciding)
  findings
}

// Whether an empty batch seems to lack a large category, but too few batches had values to say so.
pub fn may_lack_large(counts: Map<Text, Size>, past: [PastField], options: Options) -> Bool {
  claim result
    == (rules.deciding(past).size < options.min_history
      and rules.lacks_large_category(counts, past))

  deciding_batches(past).size < options.min_history and not large_absentees(counts, past).is_empty()
}

fn large_absentees(counts: Map<Text, Size>, past: [PastField]) -> List<Track> {
  claim every track in result { track.counts_batches(past) and lacks(counts, track.category) }
  claim result.is_empty() == not rules.lacks_large_category(counts, past)

  if 2 * past.count(then => then.had_values()) <= past.size { return [] }
  tracks_of(counts, past).filter(track => track.is_absent(counts) and track.is_large(past))
}

// Whether a batch seems to have lost many categories, but too few batches had values to say so.
pub fn may_have_lost_many(counts: Map<Text, Size>, past: [PastField], options: Options) -> Bool {
  claim if past.size >= 2 or is_plainly_empty(counts, past) {
    result
      == (rules.deciding(past).size < options.min_history
        and rules.has_lost_many(counts, rules.deciding(past)))
  }

  deciding_batches(past).size < options.min_history
    and has_lost_many(tracks_of(counts, past), counts, past)
}

// A night on which the field was wholly blank would leave no category regular. So such nights have
// no say in that, or in which are lost, unless they're at least half of the field's history.
fn deciding_batches(past: [PastField]) -> List<PastField> {
  claim identical(result, rules.deciding(past))

  with_values = past.filter(then => then.had_values())
  if 2 * with_values.size > past.size { with_values } else { copy past }
}

// Returns a track for each category that's in this batch or the baseline, in order.
fn tracks_of(counts: Map<Text, Size>, past: [PastField]) -> List<Track> {
  claim every track in result { track.follows(past) }
  claim are_for_each_category(result, counts, past)

  var categories = Set.of(counts.keys())
  for at, then in past {
    invariant every category: Text {
      categories.has(category) == is_known(category, counts, past[..at])
    }

    categories.extend(counts_in(then).keys())
  }

  in_order = categories.keys().sorted()
  prove in_order.all_distinct(category => category)
  prove every category: Text { in_order.has(category) == is_known(category, counts, past) }
  in_order.map(category => track_of(category, past))
}

fn track_of(category: Str, past: [PastField]) -> Track {
  Track { category, counts: past.map(then => counts_in(then).get(category) else 0) }
}

fn counts_in(then: PastField) -> read Map<Text, Size> {
  :categories(counts) = then.field.values else panic("a field is only compared with its own kind")
  counts
}

// Returns what to expect of each category in a batch that has `rows` in all.
fn usual_counts(tracks: [Track], rows: Size, past: [PastField], options: Options) -> List<Usual> {
  var levels = tracks.map(track => share_level(track.shares(past), rows))
  shared = shared_variations(levels.map(level => Peer {
    rows: level.median,
    variation: level.root_deviation,
  }))

  for at, edit level in levels { level.root_deviation = max(level.root_deviation, shared[at]) }
  strict = options.for_each_of(tracks.size)
  levels.map(level => level.usual(strict).at_most(rows))
}

data Losses {
  // No batch of the baseline lacked a category that all of the others had.
  are_unheard_of: Bool,
  // Together, the categories that only this batch lacks have too many rows to be chance.
  are_surprising: Bool,
}

// A field with many rare categories loses some every time, so this batch's losses are compared with
// what each earlier one lacked of the categories that all of the others had.
fn losses_of(tracks: [Track], counts: Map<Text, Size>, batches: Size, options: Options) -> Losses {
  proved require every track in tracks { track.counts.size == batches }

  var lost = 0.0, lost_before = List.filled(batches, 0.0)
  for track in tracks {
    if track.counts.find(0) is some(batch) {
      if track.absences() == 1 { lost_before[batch] += track.typical() }
    } else if track.is_absent(counts) {
      lost += track.typical()
    }
  }

  Losses {
    are_unheard_of: lost_before.all(rows => rows == 0.0),
    are_surprising: lost > usual_count(lost_before, options).high,
  }
}

// `tracks` follow all of `past`, and are only made again if some of it is left out, as that's slow.
fn has_lost_many(tracks: [Track], counts: Map<Text, Size>, past: [PastField]) -> Bool {
  proved require every track in tracks { track.follows(past) }
  proved require are_for_each_category(tracks, counts, past)
  claim if past.size >= 2 or is_plainly_empty(counts, past) {
    result == rules.has_lost_many(counts, rules.deciding(past))
  }

  deciding = deciding_batches(past)
  if deciding.size == past.size {
    proof tracks_count_losses(tracks, counts, past)
    return are_many_absent(tracks, counts, past.size)
  }

  shorter = tracks_of(counts, deciding)
  proof tracks_count_losses(shorter, counts, deciding)  // The same argument, on fewer batches.
  are_many_absent(shorter, counts, deciding.size)
}

// This counts categories and not rows, since a few closures in the baseline can make the rows that
// go missing so erratic that no loss of them is a surprise.
fn are_many_absent(tracks: [Track], counts: Map<Text, Size>, batches: Size) -> Bool {
  proved require every track in tracks { track.counts.size == batches }
  claim result == tracks_have_lost_many(tracks, counts, batches)

  var regular = 0, lost = 0, lost_before = List.filled(batches, 0)
  for at, track in tracks {
    invariant regular == tracks[..at].count(each => not each.counts.has(0))
    invariant lost == tracks[..at].count(each => each.is_lost(counts))
    invariant lost_before.size == batches
    invariant every batch in 0..batches {
      lost_before[batch] == tracks[..at].count(each => each.is_only_absent_from(batch))
    }

    if track.counts.find(0) is some(batch) {
      if track.absences() == 1 { lost_before[batch] += 1 }
    } else {
      regular += 1
      if track.is_absent(counts) { lost += 1 }
    }
  }

  lost >= 5 and 4 * lost >= regular and lost_before.all(before => lost > 2 * before)
}

// Whether a category that's absent was too dependable for that to be chance.
fn is_missed(track: Track, losses: Losses) -> Bool {
  if track.absences() > 0 { return false }
  is_fixture = losses.are_unheard_of and track.counts.min() == track.counts.max()
  track.typical() >= telling_rows or losses.are_surprising or is_fixture
}

// A category goes missing when a batch lacks it, and the one before had it. These are the typical
// rows of those that did, in ascending order, for each earlier batch and for this one.
data Dropouts { before: List<List<F64>>, tonight: List<F64> }

fn dropouts_of(tracks: [Track], counts: Map<Text, Size>, batches: Size) -> Dropouts {
  var before = List.filled(batches, List<F64>()), tonight = List<F64>()
  for track in tracks {
    is_absent = track.is_absent(counts)
    if not is_absent and track.absences() == 0 { continue }
    typical = track.typical()
    for at in 1..batches {
      if track.counts[at] == 0 and track.counts[at - 1] > 0 { before[at].push(typical) }
    }

    if is_absent and track.counts[batches - 1] > 0 { tonight.push(typical) }
  }

  for edit sizes in before { sizes.sort() }
  tonight.sort()
  Dropouts { before, tonight }
}

// Rows may come several at a time, so a category's own don't say how likely it is to have none.
// Others of its size do, unless far more of them are missing tonight than ever were.
fn is_absent_by_chance(track: Track, dropouts: Dropouts) -> Bool {
  typical = track.typical()
  var nights = 0, most = 0
  for at, sizes in dropouts.before {
    // Categories that were once lost together mustn't excuse each other.
    if track.counts[at] == 0 { continue }
    missing = count_near(typical, sizes)
    if missing > 0 { nights += 1 }
    most = max(most, missing)
  }

  nights >= max(track.counts.size / 4, 1) and count_near(typical, dropouts.tonight) <= 2 * most + 1
}

// Counts the sizes that are more than half of `size` and less than double it.
fn count_near(size: F64, ascending: [F64]) -> Int {
  larger = ascending[ascending.partition_point(other => other <= size / 2.0)..]
  larger.partition_point(other => other < 2.0 * size)
}

// When other categories vanish, this one's share grows though nothing has happened to it. So a
// change in its own count has to account for at least half of the surprise. No fall could do that
// in a batch of twice the usual size, so it's also enough to have lost half of its own rows.
fn moved_by_itself(count: F64, expected_by_share: F64, typical_count: F64) -> Bool {
  has_halved = count <= typical_count / 2.0 and typical_count - count > telling_rows
  (count - typical_count) / (count - expected_by_share) >= 0.5
    or (count < expected_by_share and has_halved)
}
