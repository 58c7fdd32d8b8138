// Copies of the machine from all through the first pass, so that the second pass can skip most of
// the run. They only save time, and change no result.
import ./machine { Machine }

const max_count = 64
const max_total_words = 1 << 25

// A copy is only worth making after this many instructions for each word of memory.
const instructions_per_word = 64

pub type Checkpoints {
  kept: List<Machine> = [],  // In the order that they ran.
  capacity: Size,
  gap: Int,  // The fewest instructions between two of them.
}

pub fn Checkpoints.new(memory_words: Size) -> Checkpoints {
  words = max(memory_words, 1)
  Checkpoints {
    capacity: min(max_count, max_total_words / words),
    gap: instructions_per_word * words,
  }
}

// Nobody knows how long the run will be, so when the list is full, every other one is dropped.
pub fn Checkpoints.offer(edit self, running: Machine) {
  if @capacity < 2 or running.executed - (@kept.last()?.executed else 0) < @gap { return }
  if @kept.size < @capacity {
    @kept.push(running)
    return
  }

  for at in reverse 0..@kept.size {
    if at % 2 == 0 { @kept.remove(at) }
  }

  @gap = 2 * max(@gap, running.executed / (@capacity + 1))
}

// Moves the machine forward to the last checkpoint that isn't past `goal`, if there is one.
pub fn Checkpoints.skip_toward(self, edit running: Machine, goal: Int) {
  latest = @kept.last_where(kept => kept.executed <= goal) else return
  if latest.executed > running.executed { running = latest }
}
