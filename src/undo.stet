// Takes back any number of stores. It keeps a word only once, and not at all if it was 0, so that a
// run which fills a large memory needs little more.
import ./marks

pub type Undo { is_changed: List<u64>, words: List<(Size, Int)> }

// Whether undoing would turn `memory` into `original`.
pub spec fn Undo.leads_back(self, memory: [Int], original: [Int]) -> Bool {
  opaque

  memory.size == original.size
    and (every kept in @words { original.get(kept.0) == kept.1 })
    and every at, word in original {
      if marks.has(@is_changed, at) {
        word == 0 or @words.any(kept => kept.0 == at)
      } else {
        memory[at] == word
      }
    }
}

pub fn Undo.new(memory: [Int]) -> Undo {
  claim result.leads_back(memory, memory)

  Undo { is_changed: marks.empty(memory.size), words: [] }
}

// `before` is the memory that the store changed.
pub inline fn Undo.note_store(
  edit self,
  address: Size,
  old_word: Int,
  before: ProofOnly<List<Int>>,
  original: ProofOnly<List<Int>>,
) {
  proved require @leads_back(before, original), before.get(address) == old_word
  claim every word: Int { @leads_back(before.with_item_at(address, word), original) }

  if marks.add(edit @is_changed, address) and old_word != 0 { @words.push((address, old_word)) }
}

pub inline fn Undo.apply(take self, edit memory: [Int], original: ProofOnly<List<Int>>) {
  proved require @leads_back(memory, original)
  claim memory == original

  marks.zero(@is_changed, edit memory)
  for done, (address, word) in @words {
    invariant every at in 0..memory.size {
      memory[at] == original[at] or any later in done..@words.size { @words[later].0 == at }
    }

    memory[address] = word
  }
}
