// The rules that take more than one call to state, proved of the calls that users make.

import ./oddbatch { Batch, History, Options, Profiler, Schema, judge, profile_of }
import ./order

// The same rows in another order are refused alike, or else get the same profile and the same
// report.
pub proof fn row_order_makes_no_difference(
  schema: Schema,
  header: [Text],
  rows: [List<Text>],
  reordered: [List<Text>],
  past: History,
  batch: Batch,
  options: Options,
) {
  require is_permutation(rows, reordered)
  claim if profile_of(schema, header, rows) succeeds {
    if profile_of(schema, header, reordered) fails _ { false }
  }

  claim if profile_of(schema, header, rows) returns first {
    if profile_of(schema, header, reordered) returns second {
      identical(first, second)
        and identical(
          judge(past, Batch { ..batch, profile: first }, options),
          judge(past, Batch { ..batch, profile: second }, options),
        )
    }
  }

  permutation_has_same_items(rows, reordered)
  if profile_of(schema, header, rows) returns first {
    if profile_of(schema, header, reordered) returns second {
      order.one_profile(first, second, schema, header, rows, reordered)
    }
  }
}

// That's also true of rows that are added one at a time.
pub proof fn order_of_adding_makes_no_difference(first: Profiler, second: Profiler) {
  require identical(first.schema, second.schema), first.header == second.header
  require is_permutation(first.added, second.added)
  claim if first.profile() returns one {
    if second.profile() returns other { identical(one, other) }
  }

  if first.profile() returns one {
    if second.profile() returns other {
      order.one_profile(one, other, first.schema, first.header, first.added, second.added)
    }
  }
}
