// A copy of the machine's state that has only the words of memory which one slice uses.
import bytes { Bytes }
import ./code { Program, max_memory_words, register_count }
import ./machine { Fault, Machine }
import ./marks { Places }
import ./trail { Trail }

pub data Image {
  pc: Size,
  registers: [Int; register_count],
  executed: Size,
  memory_words: Size,
  is_kept: List<u64>,  // A bit for each address.
  words: List<Int>,    // Those that are kept, in order.
}

pub Image is Bytes {
  version = 2

  fn upgrade(take old: ImageV1) -> Image { old.with_all_kept() }
}

const page_words = 512

// The first version had the whole memory. Each page leaves out the zeros at its end.
data ImageV1 {
  pc: Size,
  registers: [Int; register_count],
  executed: Size,
  memory_words: Size,
  pages: List<List<Int>>,
} where pages.size == memory_words.ceil_div(page_words)

pub ImageV1 is Bytes

fn ImageV1.with_all_kept(self) -> Image {
  // No program has a larger memory, so a snapshot that says so is about to be refused.
  size = if @memory_words <= max_memory_words { @memory_words } else { 0 }
  Image {
    pc: @pc,
    registers: @registers,
    executed: @executed,
    memory_words: @memory_words,
    is_kept: List.filled(size.ceil_div(64), u64.max_value()),
    words: List.filled_by(size, at => @pages[at / page_words].get(at % page_words) else 0),
  }
}

// What a plain run of a slice found.
pub data Visit { start: Image, path: u64, fingerprint: u64 }

// Copies what the next `instructions` need. It finds that out by running them, and then puts the
// machine back as it was.
pub simd fn visit(program: Program, edit running: Machine, instructions: Int) -> Visit fails Fault {
  require not running.is_halted

  Machine { pc, registers, digest, executed, .. } = running
  start_hash = trail.state_hash(running)
  var is_kept = marks.empty(running.memory.size), followed = Trail.new()
  var is_changed = marks.empty(running.memory.size), undo = List<(Size, Int)>()
  for _ in 0..instructions {
    running.step_then(
      program,
      address => Size.of(address),
      step => {
        followed.follow(step)
        address = step.address else return
        _ = marks.add(edit is_kept, address)
        if step.op == :store and marks.add(edit is_changed, address) and step.old_word != 0 {
          undo.push((address, step.old_word))
        }
      },
    )
  }

  fingerprint = followed.fingerprint(start_hash, running)
  (running.pc, running.registers, running.executed) = (pc, registers, executed)
  (running.digest, running.is_halted) = (digest, false)
  marks.zero(is_changed, edit running.memory)
  for (address, word) in take undo { running.memory[address] = word }

  words = marks.gather(is_kept, running.memory)
  start = Image { pc, registers, executed, memory_words: running.memory.size, is_kept, words }
  Visit { start, path: followed.path, fingerprint }
}

// The machine's memory is just the words that were kept, so it has to run with `places`.
pub fn Image.machine(self) -> Machine {
  Machine { pc: @pc, registers: @registers, memory: @words, executed: @executed }
}

pub fn Image.places(self) -> Places { Places.of(@is_kept) }
