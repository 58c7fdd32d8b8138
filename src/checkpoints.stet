// Copies of the machine from all through the first pass, so that the second pass can skip most of
// the run, and do the rest side by side. They only save time, and change no result.
import ./code { register_count }
import ./machine { Machine }

const max_count = 32
const page_words = 512

// A copy is only worth making after this many instructions for each word of memory.
const instructions_per_word = 32

// A whole copy of the memory, which several checkpoints may share. An empty one stands for zeros.
type Base { id: Int = 0, words: Frozen<List<Int>> = Frozen.of([]) }

pub type Checkpoint {
  pub readonly executed: Int = 0,
  pc: Size = 0,
  registers: [Int; register_count] = [0; register_count],
  digest: u64 = 0,
  base: Base = Base {},
  changes: List<(Size, List<Int>)> = [],  // The pages that differ from the base's, by address.
}

spec fn Checkpoint.is_of(self, running: Machine) -> Bool {
  (@executed, @pc, @digest) == (running.executed, running.pc, running.digest)
    and @registers == running.registers
    and (@base.words.is_empty() or @base.words.size == running.memory.size)
    and are_pages_of(@changes, running.memory)
    and every at, word in running.memory {
      word == (@base.words.get(at) else 0) or is_in(@changes, at)
    }
}

spec fn are_pages_of(pages: [(Size, List<Int>)], memory: [Int]) -> Bool {
  every page in pages {
    every k, word in page.1 { memory.get(page.0 + k) == word }
  }
}

spec fn is_in(pages: [(Size, List<Int>)], address: Int) -> Bool {
  pages.any(page => page.0 <= address < page.0 + page.1.size)
}

pub fn Checkpoint.machine(take self, memory_words: Size) -> Machine {
  claim every running: Machine {
    if (old self).is_of(running) and running.memory.size == memory_words and not running.is_halted {
      result == running
    }
  }

  Checkpoint { executed, pc, registers, digest, base, changes } = take self
  var memory = if base.words.is_empty() {
    List.filled(memory_words, 0)
  } else {
    (take base.words).into_owned()
  }

  patch(edit memory, changes)
  Machine { pc, registers, memory, digest, executed }
}

fn patch(edit memory: [Int], pages: [(Size, List<Int>)]) {
  claim every at, word in memory { is_patched(pages, at, (old memory)[at], word) }

  for (address, page) in pages { memory[address..][..page.size].copy_from(page) }
}

spec fn is_patched(pages: [(Size, List<Int>)], address: Int, before: Int, after: Int) -> Bool {
  if is_in(pages, address) {
    pages.any(page => page.1.get(address - page.0) == after)
  } else {
    after == before
  }
}

pub type Checkpoints {
  kept: List<Checkpoint> = [Checkpoint {}],  // In the order that they ran, from the run's start.
  gap: Int,                                  // The fewest instructions between two of them.
  last_try: Int = 0,
  max_total_words: Size,
}

// There's room for four whole copies, which is enough to keep four cores busy.
pub fn Checkpoints.new(memory_words: Size) -> Checkpoints {
  max_total_words = (4 * memory_words).clamp(1 << 22, 1 << 25)
  Checkpoints { max_total_words, gap: instructions_per_word * max(memory_words, 1) }
}

// Nobody knows how long the run will be, so when there's no room, every other one is dropped.
pub fn Checkpoints.offer(edit self, running: Machine) {
  // If the memory's size is the same as before, any new checkpoint is of this machine.
  claim if (old @kept).all(
    kept => kept.base.words.is_empty() or kept.base.words.size == running.memory.size
  ) and @kept.size > old @kept.size {
    @kept[@kept.size - 1].is_of(running)
  }

  if running.executed - @last_try < @gap { return }
  @last_try = running.executed

  var base = copy @kept[@kept.size - 1].base
  changed = changed_pages(running.memory, base.words)
  new_words = if changed is some(pages) { pages.size * page_words } else { running.memory.size }
  if @kept.size > max_count or @total_words() + new_words > @max_total_words {
    for at in reverse 1..@kept.size {
      if at % 2 == 1 { @kept.remove(at) }
    }

    @gap = max(2 * @gap, running.executed / @kept.size)
    @last_try = @kept[@kept.size - 1].executed
    return
  }

  if changed is none {
    base = Base { id: running.executed, words: Frozen.of(copied(running.memory)) }
  }

  changes = (changed else []).map(
    address => (address, copy running.memory[address..].first_items(page_words))
  )
  @kept.push(Checkpoint {
    executed: running.executed,
    pc: running.pc,
    registers: running.registers,
    digest: running.digest,
    base,
    changes,
  })
}

fn Checkpoints.total_words(self) -> Int {
  bases = Map.of(@kept, kept => (kept.base.id, kept.base.words.size))
  bases.values().sum() + @kept.sum(kept => kept.changes.size) * page_words
}

// Returns the addresses of the pages that differ, or none if a new base would serve better.
fn changed_pages(memory: [Int], base: [Int]) -> List<Size>? {
  claim if result is some(changed) { are_all_changes(changed, memory, base, memory.size) }

  var changed = List<Size>()
  for address in 0..memory.size by page_words {
    page = memory[address..].first_items(page_words)
    if is_same(page, if base.is_empty() { zeros } else { base[address..] }) { continue }
    changed.push(address)
    if changed.size * page_words > memory.size / 8 { return none }
  }

  changed
}

spec fn are_all_changes(changed: [Size], memory: [Int], base: [Int], end: Int) -> Bool {
  every at in 0..min(end, memory.size) {
    memory[at] == (base.get(at) else 0) or changed.any(start => start <= at < start + page_words)
  }
}

const zeros = [0; page_words]

simd fn is_same(page: [Int], other: [Int]) -> Bool {
  require page.size <= other.size
  claim if result {
    every at, word in page { word == other[at] }
  }

  var differences = 0
  for at, word in page { differences |= word ^ other[at] }
  differences == 0
}

// The first pass has to wait for this, while the other cores are idle.
fn copied(memory: [Int]) -> List<Int> {
  claim result == memory

  var words = List.filled(memory.size, 0)
  words.parallel_chunks(
    1 << 18,
    (start, edit chunk) => chunk.copy_from(memory[start..][..chunk.size]),
  )
  words
}

// Hands them over in order, beginning with the run's start.
pub fn Checkpoints.take_all(edit self) -> List<Checkpoint> { replace(edit @kept, [Checkpoint {}]) }
