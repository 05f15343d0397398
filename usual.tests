expect median([9.0, 1.0, 2.0]) == 2.0 and median([9.0, 1.0, 2.0, 3.0]) == 2.5

// The distances are 2, 1, 0, 1 and 997, so the wild sample counts for no more than any other.
expect typical_deviation([1.0, 2.0, 3.0, 4.0, 1000.0]).is_near(1.4826 * 5.0 / 3.0, 1e-12)

test "a count is allowed what chance would do, even if its history is closer than that" {
  usual = usual_count([97.0, 100.0, 100.0, 100.0, 100.0, 103.0], Options {})
  expect usual == Usual { median: 100.0, low: 7.5 * 7.5, high: 12.5 * 12.5 }
}

test "a steady count is only allowed the smallest change that's reported" {
  expect usual_count([50.0; 6], Options {}) == Usual { median: 50.0, low: 45.0, high: 55.0 }
}

test "a count that's usually zero is allowed a handful" {
  expect usual_count([0.0; 6], Options {}) == Usual { median: 0.0, low: 0.0, high: 10.0 }
}

test "the median is never a surprise" (first: [u32; 3], rest: List<u32>, options: Options) {
  usual = usual_count((first + rest).map(count => F64(count)), options)
  expect not usual.excludes(usual.median)
}

test "a count is only steady if it has been all but constant" {
  expect usual_count([100.0, 100.0, 100.0, 100.0, 100.0, 102.0], Options {}).low == 90.0
  expect usual_count([100.0, 100.0, 100.0, 100.0, 100.0, 103.0], Options {}).low == 7.5 * 7.5
}

// Baseline batches that were all alike, and the size of the batch that they're scaled to.
data Scaling { count: Size, others: Size, rows: Size }
  where count <= 100 and 1 <= others <= 1000 and 1 <= rows <= 20

test "the whole numbers nearest to a usual share are never a surprise" (
  scaling: Scaling,
  options: Options,
) {
  share = Share { count: scaling.count, rows: scaling.count + scaling.others }
  usual = usual_share([share; 6], scaling.rows, options)
  expect not usual.excludes(F64((share.count * scaling.rows).floor_div(share.rows)))
  expect not usual.excludes(F64((share.count * scaling.rows).ceil_div(share.rows)))
}
