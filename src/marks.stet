// Sets of addresses, with a bit for each, and lists that have just the words at those addresses.

pub spec fn has(marks: [u64], address: Int) -> Bool {
  opaque

  claim if result { 0 <= address < 64 * marks.size }

  0 <= address < 64 * marks.size and has_bit(marks[address / 64], address % 64)
}

// How many addresses are marked below this one.
pub spec fn rank(marks: [u64], address: Int) -> Int {
  claim 0 <= result <= max(address, 0)

  if address <= 0 { 0 } else { rank(marks, address - 1) + Int(has(marks, address - 1)) }
}

pub fn empty(memory_words: Size) -> List<u64> {
  claim result.size == memory_words.ceil_div(64)
  claim every address in 0..64 * result.size { not has(result, address) }

  List.filled(memory_words.ceil_div(64), u64(0))
}

pub fn full(memory_words: Size) -> List<u64> {
  claim all_below(result, memory_words), rank(result, 64 * result.size) == memory_words

  var marks = List.filled(memory_words / 64, u64.max_value())
  if memory_words % 64 != 0 { marks.push((u64(1) << (memory_words % 64)) - 1) }
  prove every at in 0..64 * marks.size { has(marks, at) == (at < memory_words) }
  prove every at in 0..=64 * marks.size { rank(marks, at) == min(at, memory_words) }
  marks
}

// Whether there's a bit for each word of the memory, and no mark beyond it.
pub spec fn all_below(marks: [u64], memory_words: Int) -> Bool {
  marks.size == (memory_words + 63) / 64
    and every address in memory_words..64 * marks.size { not has(marks, address) }
}

pub fn are_within(marks: [u64], memory_words: Size) -> Bool {
  claim result == all_below(marks, memory_words)

  marks.size == memory_words.ceil_div(64)
    and (marks.get(memory_words / 64) else 0) >> (memory_words % 64) == 0
}

pub simd fn count(marks: [u64]) -> Int {
  claim result == rank(marks, 64 * marks.size)

  var total = 0
  for done, bits in marks {
    total += bits.count_ones()
    proof rank_in_group(marks, done, 64)
  }

  total
}

// Returns whether the mark is new.
pub inline fn add(edit marks: [u64], address: Size) -> Bool {
  claim result == not has(old marks, address), has(marks, address)
  claim every other in 0..64 * marks.size {
    has(marks, other) == (other == address or has(old marks, other))
  }

  (bits, bit) = (marks[address / 64], u64(1) << (address % 64))
  marks[address / 64] = bits | bit
  bits & bit == 0
}

// Sets each marked word to 0.
pub inline fn zero(marks: [u64], edit memory: [Int]) {
  claim every at in 0..memory.size {
    memory[at] == if has(marks, at) { 0 } else { (old memory)[at] }
  }

  for group, bits in marks {
    var left = bits
    spec var next = 64 * group
    while left != 0 {
      invariant every at in 0..memory.size {
        memory[at] == if at < next and has(marks, at) { 0 } else { (old memory)[at] }
      }

      proof lowest_is_next(marks, group, left, next)
      address = 64 * group + left.trailing_zeros()
      memory[address] = 0
      left &= left - 1
      spec next = address + 1
    }

    proof none_are_left(marks, group, next)
  }
}

// Returns the marked words, in order.
pub inline fn gather(marks: [u64], memory: [Int]) -> List<Int> {
  claim is_gathered(marks, memory, result, 64 * marks.size)

  var words = List<Int>()
  words.reserve_exact(count(marks))
  for group, bits in marks {
    // The earlier groups are done, and within this one so is every address below `next`.
    invariant is_gathered(marks, memory, words, 64 * group)

    var left = bits
    spec var next = 64 * group
    while left != 0 {
      invariant is_rest(marks, group, left, next), is_gathered(marks, memory, words, next)

      address = 64 * group + left.trailing_zeros()
      proof {
        lowest_is_next(marks, group, left, next)
        same_rank(marks, next, address)
      }

      words.push(memory[address])
      left &= left - 1
      spec next = address + 1
    }

    proof { none_are_left(marks, group, next) }
  }

  words
}

// Whether `words` has just the marked words below `end`, each at its rank.
pub spec fn is_gathered(marks: [u64], memory: [Int], words: [Int], end: Int) -> Bool {
  words.size == rank(marks, end) and every at in 0..end {
    if has(marks, at) {
      at < memory.size and words.get(rank(marks, at)) == memory[at]
    }
  }
}

// Says where each marked word is among those that were gathered.
pub type WordFinder { groups: List<Group>, pub readonly marks: ProofOnly<List<u64>> }
  claim @groups.size == @marks.size
  claim every at, group in @groups {
    group.bits == @marks[at] and group.rank == rank(@marks, 64 * at)
  }

// 64 addresses in a row, and how many are marked below them.
type Group { bits: u64, rank: Size }

pub fn WordFinder.of(marks: [u64]) -> WordFinder {
  claim result.marks == marks

  var groups = List<Group>(), below: Size = 0
  groups.reserve_exact(marks.size)
  for done, bits in marks {
    invariant groups.size == done, below == rank(marks, 64 * done)

    groups.push(Group { bits, rank: below })
    below += bits.count_ones()
    proof rank_in_group(marks, done, 64)
  }

  WordFinder { groups, marks: proof_only(marks) }
}

pub inline fn WordFinder.find(self, address: Int) -> Size? {
  claim (result is not none) == has(@marks, address)
  claim if result is some(place) { place == rank(@marks, address) }

  group = try @groups.get(address >> 6)
  bit = u64(1) << (address & 63)
  proof rank_in_group(@marks, address >> 6, address & 63)
  if group.bits & bit == 0 { return none }
  group.rank + (group.bits & (bit - 1)).count_ones()
}

// Whether `left` has just the group's marks from the address `next` on.
spec fn is_rest(marks: [u64], group: Int, left: u64, next: Int) -> Bool {
  0 <= group < marks.size
    and 0 <= next - 64 * group <= 64
    and left == marks[group] ^ low_bits(marks[group], next - 64 * group)
}

spec fn low_bits(bits: u64, count: Int) -> u64 {
  if 0 <= count < 64 { bits & ((u64(1) <<% count) -% 1) } else { bits }
}

proof fn lowest_is_next(marks: [u64], group: Int, left: u64, next: Int) {
  require is_rest(marks, group, left, next), left != 0

  address = 64 * group + left.trailing_zeros()
  claim next <= address, has(marks, address), is_rest(marks, group, left & (left -% 1), address + 1)
  claim every at in next..address { not has(marks, at) }

  lowest_bit(marks[group], left, next - 64 * group)
}

proof fn lowest_bit(bits: u64, left: u64, from: Int) {
  require 0 <= from <= 64, left != 0, left == bits ^ low_bits(bits, from)

  lowest = left.trailing_zeros()
  claim from <= lowest < 64 and has_bit(bits, lowest) by bits
  claim left & (left -% 1) == bits ^ low_bits(bits, lowest + 1) by bits
  claim every k in 0..64 {
    if from <= k < lowest { not has_bit(bits, k) }
  } by bits
}

proof fn none_are_left(marks: [u64], group: Int, next: Int) {
  require is_rest(marks, group, 0, next)
  claim every at in next..64 * group + 64 { not has(marks, at) }
}

// A store to a gathered word is a store to the word that it came from, and to no other.
pub proof fn stays_gathered(marks: [u64], memory: [Int], words: [Int], address: Int, word: Int) {
  require is_gathered(marks, memory, words, 64 * marks.size), has(marks, address)
  claim is_gathered(
    marks,
    memory.with_item_at(address, word),
    words.with_item_at(rank(marks, address), word),
    64 * marks.size,
  )
}

proof fn same_rank(marks: [u64], from: Int, to: Int) {
  require from <= to, every at in from..to { not has(marks, at) }
  claim rank(marks, to) == rank(marks, from)
}

proof fn rank_in_group(marks: [u64], group: Int, count: Int) {
  require 0 <= group < marks.size, 0 <= count <= 64
  claim rank(marks, 64 * group + count)
    == rank(marks, 64 * group) + low_bits(marks[group], count).count_ones()

  if count > 0 {
    rank_in_group(marks, group, count - 1)
    one_more_bit(marks[group], count - 1)
  }
}

proof fn one_more_bit(bits: u64, k: Int) {
  require 0 <= k < 64
  claim low_bits(bits, k + 1).count_ones()
    == low_bits(bits, k).count_ones() + Int(has_bit(bits, k)) by bits
}
