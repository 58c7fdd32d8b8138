// A 64-bit hash of the whole memory. It's a sum with a term for each word, so a store can keep it
// up to date without reading any other word. A memory of zeros has the digest 0.
import splitmix

// What a store adds to the digest. A word's term is its own hash times its address's. Each is fully
// mixed by itself, or mistakes in nearby words could cancel.
pub inline fn change(address: Int, before: Int, after: Int) -> u64 {
  key = splitmix.mix(u64.wrap(address) +% splitmix.increment) | 1
  key *% (splitmix.mix(u64.wrap(after)) -% splitmix.mix(u64.wrap(before)))
}

pub simd fn of(memory: [Int]) -> u64 {
  var sum: u64 = 0
  for address, word in memory { sum = sum +% change(address, 0, word) }
  sum
}
