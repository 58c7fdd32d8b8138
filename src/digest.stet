// A 64-bit hash of the whole memory. It's a sum with a term for each word, so a store can keep it
// up to date without reading any other word. A memory of zeros has the digest 0.

// What a store adds to the digest.
pub inline fn change(address: Int, before: Int, after: Int) -> u64 {
  key = u64.wrap(address +% 1) *% 0x9e37_79b9_7f4a_7c15
  term(key, after) -% term(key, before)
}

// Vector instructions can only multiply quickly in 32 bits.
inline fn term(key: u64, word: Int) -> u64 {
  keyed = u64.wrap(word) ^ key
  (keyed >> 32) *% (keyed & 0xffff_ffff)
}

pub simd fn of(memory: [Int]) -> u64 {
  var sum: u64 = 0
  for address, word in memory { sum = sum +% change(address, 0, word) }
  sum
}
