// Among dozens of categories or groups, a few will have had a quiet baseline by luck, and would
// raise false alarms. So each is taken to vary at least as much as others of its size do.

import ./usual { median }

pub data Peer { rows: F64, variation: F64 }

// With fewer, one erratic peer would set the median for the rest.
const min_peers = 3

// Returns, for each peer, the median variation of those of about its size, or 0 if they're too few.
pub fn shared_variations(peers: [Peer]) -> List<F64> {
  var by_size = Map<Int, List<F64>>()
  for peer in peers {
    by_size.get_or_insert(size_class(peer.rows), []).push(peer.variation)
  }

  var shared = Map<Int, F64>()
  for class, variations in by_size {
    shared[class] = if variations.size >= min_peers { median(variations) } else { 0.0 }
  }

  peers.map(peer => shared[size_class(peer.rows)])
}

// The sizes in one class are within a factor of four.
fn size_class(rows: F64) -> Int { rows.frexp().1.floor_div(2) }
