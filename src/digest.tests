test "the stores' changes add up to the memory's digest" (stores: List<(u8, Int)>) {
  var memory = List.filled(20, 0), sum: u64 = 0
  for (at, word) in stores {
    sum = sum +% change(at % 20, replace(edit memory[at % 20], word), word)
  }

  expect sum == of(memory)
}

test "a wrong bit, or the same one in two words, gives another digest" {
  memory = List.filled(20, each(0, 1, -1))
  for bit in 0..64 {
    for first in 0..memory.size {
      for second in 0..=first {
        var changed = copy memory
        for at in [first, second] { changed[at] = memory[at] ^ (1 <<% bit) }
        expect of(changed) != of(memory)
      }
    }
  }
}

// Mistakes in a loop are alike from word to word, and mustn't cancel each other.
test "each way of making one mistake in some of ten words gives another digest" (
  first: Int,
  bit: u8,
) {
  // The last of these steps is a common one in programs that hash.
  step = each(0, 1, Int.wrap(u64(0x9e37_79b9_7f4a_7c15)))
  digests = List.filled_by(1 << 10, wrong => {
    of(List.filled_by(10, at => first +% (at + 1) *% step +% (((wrong >> at) & 1) <<% (bit % 64))))
  })

  expect Set.of(digests).size == digests.size
}

test "a word in the wrong place gives another digest" {
  expect of([5, 0]) != of([0, 5]) and of([1, 2, 3]) != of([3, 2, 1])
}
