// Reduces rows to a few bytes that say whether other rows are the same, in any order.

import sha256
import ./old_profiles
import ./recount

// Summing the rows' hashes leaves no trace of their order, but does count a row that's doubled.
// Different rows have the same sum with a chance of at most 1 in 2^64.
pub data Fingerprint {
  rows: Size = 0,
  // Of the rows as they're spelled, which is all that earlier releases saved.
  hash_sum: i128 = 0,
  // Of the rows with their numbers in their shortest form, such as 19.5 for 019.50. It's none if
  // there are no rows, or an earlier release made this.
  value_sum: i128? = none,
}

internal fn Fingerprint.add(edit self, hash: u64, value_hash: u64) {
  @rows += 1
  @hash_sum += hash
  @value_sum = (@value_sum else 0) + value_hash
}

// Whether the rows are the same.
internal fn Fingerprint.matches(self, other: Fingerprint) -> Bool {
  @rows == other.rows and match (@value_sum, other.value_sum) {
    (some(sum), some(other_sum)) => sum == other_sum
    else => old_profiles.match_as_spelled(self, other)
  }
}

// Saved profiles depend on this, so after a change to it no batch would be a copy of those.
pub fn hash_of(cells: [Text]) -> u64 {
  claim result == recount.hashed(cells)

  var bytes = List<u8>()
  for at, cell in cells {
    invariant bytes == recount.encoded(cells[..at])

    // The size keeps "1" and "23" apart from "12" and "3".
    bytes.put_be64(u64(cell.size))
    bytes.extend(cell)
  }

  short_hash(bytes)
}

pub fn short_hash(bytes: [u8]) -> u64 {
  claim never panics

  sha256.sha256(bytes).be64(0) else panic("a digest has 32 bytes")
}
