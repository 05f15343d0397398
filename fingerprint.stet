// Reduces rows to a few bytes that say whether other rows are the same, in any order.

import sha256
import ./recount

// Summing the rows' hashes leaves no trace of their order, but does count a row that's doubled.
// Different rows have the same sum with a chance of at most 1 in 2^64.
pub data Fingerprint { rows: Size = 0, hash_sum: i128 = 0 }

internal fn Fingerprint.add(edit self, hash: u64) {
  @rows += 1
  @hash_sum += hash
}

// Saved profiles depend on this, so after a change to it no batch would be a copy of those.
pub fn hash_of(cells: [Text]) -> u64 {
  claim result == recount.hashed(cells)

  var bytes = List<u8>()
  for at, cell in cells {
    invariant bytes == recount.encoded(cells[..at])

    // The size keeps "1" and "23" apart from "12" and "3".
    bytes.put_be64(u64(cell.size))
    bytes.extend(cell)
  }

  short_hash(bytes)
}

pub fn short_hash(bytes: [u8]) -> u64 {
  claim never panics

  sha256.sha256(bytes).be64(0) else panic("a digest has 32 bytes")
}
