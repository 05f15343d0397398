import oddbatch { Profile, Report, Schema }
import ./feeds { column, judged, sentences }

// The regions are called r0, r1 and so on.
fn regions(counts: [Int]) -> Profile {
  column(
    Schema { categories: ["region"] },
    "region",
    List.filled_by(counts.size, at => ("r{at}", counts[at])),
  )
}

// Six batches, in which each count strays from its usual one by up to `wobble`.
fn around(counts: [Int], wobble: Int) -> List<Profile> {
  List.filled_by(
    6,
    day => regions(List.filled_by(counts.size, at => counts[at] + wobble * ((day + at) % 3 - 1))),
  )
}

fn named(report: Report) -> List<Text> {
  report.findings.filter_map(finding => match finding {
    :vanished_category(found) => "{found.category} vanished"
    :odd_category(found) => "{found.category} has {found.count}"
    else => none
  })
}

test "the regions that are missing are named, and the rest aren't blamed" {
  report = judged(regions([505, 0, 290, 0]), around([500, 400, 300, 200], 10))
  expect named(report) == ["r1 vanished", "r3 vanished"]
}

test "a small region is missed even though the volume is ordinary" {
  expect sentences(judged(regions([1000, 1000, 0]), around([1000, 1000, 12], 2)))
    == [`region "r2" has vanished: it was in 6 of 6 earlier batches, typically in 12 of their rows`]
}

test "a rare category can be absent by chance, but not half of them at once" {
  past = around([4; 8], 2)
  expect judged(regions([4, 4, 4, 4, 4, 4, 4, 0]), past).verdict == :normal
  expect named(judged(regions([8, 8, 8, 8, 0, 0, 0, 0]), past))
    == ["r4 vanished", "r5 vanished", "r6 vanished", "r7 vanished"]
}

test "a feed with one row for each store misses a single store" {
  expect named(judged(regions([1, 0, 1, 1]), around([1; 4], 0))) == ["r1 vanished"]
}

test "a large category is missed even if it was once accepted as absent" {
  past = around([900, 200], 10) + [regions([900, 0])]
  expect sentences(judged(regions([1100, 0]), past)) == [
    `region is frozen at "r0", in all 1100 rows that have a value`,
    `region is "r0" in 1100 of 1100 rows, where 751 to 1058 is usual`,
    `region "r1" has vanished: it was in 6 of 7 earlier batches, typically in 200 of their rows`,
  ]
}

test "a category that comes and goes isn't missed" {
  past = List.filled_by(6, day => regions([900, 50 * (day % 2)]))
  expect judged(regions([900, each(0, 50)]), past).verdict == :normal
}

test "a category that has nearly vanished is reported with its count" {
  expect sentences(judged(regions([2000, 3]), around([2000, 100], 5)))
    == [`region is "r1" in 3 of 2003 rows, where 52 to 152 is usual`]
}

test "a new category is only reported if it's more than a handful" {
  past = around([1000], 30)
  expect judged(regions([1000, 3]), past).verdict == :normal
  expect named(judged(regions([1000, 40]), past)) == ["r1 has 40"]
}

test "a batch that's halved evenly is only odd in its volume" {
  expect judged(regions([250, 200]), around([500, 400], 10)).findings is [:odd_volume(_)]
}

test "a category is only blamed if its own count accounts for half of the surprise" {
  past = around([1000, 1000], 0)
  expect named(judged(regions([1100, 700]), past)) == ["r0 has 1100", "r1 has 700"]
  expect named(judged(regions([1099, 700]), past)) == ["r1 has 700"]
}

test "what's usual for a category is never more than the batch's rows" {
  expect sentences(judged(regions([500, 500]), around([990, 10], 0)))[0]
    == `region is "r0" in 500 of 1000 rows, where 891 to 1000 is usual`
}

test "a single store is still missed in a feed where another comes and goes" {
  past = List.filled_by(6, day => regions([1, 1, 1, 1, day % 2]))
  expect named(judged(regions([1, 0, 1, 1, 1]), past)) == ["r1 vanished"]
}

test "a category that has nearly vanished is reported on a busy night too" {
  erratic = [7, 14, 10, 8, 13, 10].map(size => regions([480 * size, 480 * size, 40 * size]))
  past = each(erratic, around([4800, 4800, 400], 30))
  expect named(judged(regions([10_500, 10_500, 1]), past)) == ["r2 has 1"]
}

// A region that usually has `usual` rows has `left` of them, while another has grown to `others`.
data Collapse { usual: Int, left: Int, others: Int }
  where 200 <= usual <= 1000 and 1 <= left <= 20 and 1000 <= others <= 20_000

test "a category that has lost nine rows in ten is named, however the others have grown" (
  night: Collapse,
) {
  report = judged(regions([night.others, night.left]), around([1000, night.usual], 5))
  expect named(report).has("r1 has {night.left}")
}

test "a category is blamed for too few rows once it has lost half, and more than a handful" {
  (usual, left, is_named) = each((400, 200, true), (400, 201, false), (14, 3, true), (14, 4, false))
  report = judged(regions([10_000, left]), around([1000, usual], 0))
  expect named(report).has("r1 has {left}") == is_named
}

test "a category that has halved isn't blamed for too many rows when the others fell further" {
  expect named(judged(regions([50, 200]), around([1000, 400], 5))) == ["r0 has 50"]
}
