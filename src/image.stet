// A copy of the machine's state that has only the words of memory which one slice uses.
import bytes { Bytes }
import ./code { Program, max_memory_words, register_count }
import ./machine { Fault, Machine }
import ./trail { Trail }

pub data Image {
  pc: Size,
  registers: [Int; register_count],
  executed: Size,
  memory_words: Size,
  is_kept: List<u64>,  // A bit for each address.
  words: List<Int>,    // Those that are kept, in order.
}

pub Image is Bytes {
  version = 2

  fn upgrade(take old: ImageV1) -> Image { old.with_all_kept() }
}

const page_words = 512

// The first version had the whole memory. Each page leaves out the zeros at its end.
data ImageV1 {
  pc: Size,
  registers: [Int; register_count],
  executed: Size,
  memory_words: Size,
  pages: List<List<Int>>,
} where pages.size == memory_words.ceil_div(page_words)

pub ImageV1 is Bytes

fn ImageV1.with_all_kept(self) -> Image {
  // No program has a larger memory, so a snapshot that says so is about to be refused.
  size = if @memory_words <= max_memory_words { @memory_words } else { 0 }
  Image {
    pc: @pc,
    registers: @registers,
    executed: @executed,
    memory_words: @memory_words,
    is_kept: List.filled(size.ceil_div(64), u64.max_value()),
    words: List.filled_by(size, at => @pages[at / page_words].get(at % page_words) else 0),
  }
}

// What a plain run of a slice found.
pub data Visit { start: Image, path: u64, fingerprint: u64 }

// Copies what the next `instructions` need. It finds that out by running them, and then puts the
// machine back as it was.
pub simd fn visit(program: Program, edit running: Machine, instructions: Int) -> Visit fails Fault {
  require not running.is_halted

  Machine { pc, registers, digest, executed, .. } = running
  start_hash = trail.state_hash(running)
  var is_kept = List.filled(running.memory.size.ceil_div(64), u64(0)), followed = Trail.new()
  var is_changed = List.filled(is_kept.size, u64(0)), undo = List<(Size, Int)>()
  for _ in 0..instructions {
    running.step_then(
      program,
      address => Size.of(address),
      step => {
        followed.follow(step)
        address = step.address else return
        is_kept[address / 64] |= bit_of(address)
        if step.op == :store and is_changed[address / 64] & bit_of(address) == 0 {
          is_changed[address / 64] |= bit_of(address)
          if step.old_word != 0 { undo.push((address, step.old_word)) }
        }
      },
    )
  }

  fingerprint = followed.fingerprint(start_hash, running)
  (running.pc, running.registers, running.executed) = (pc, registers, executed)
  (running.digest, running.is_halted) = (digest, false)
  each_address(is_changed, address => { running.memory[address] = 0 })
  for (address, word) in take undo { running.memory[address] = word }

  var words = List<Int>()
  words.reserve_exact(is_kept.sum(bits => bits.count_ones()))
  each_address(is_kept, address => words.push(running.memory[address]))

  start = Image { pc, registers, executed, memory_words: running.memory.size, is_kept, words }
  Visit { start, path: followed.path, fingerprint }
}

inline fn each_address(marks: [u64], f: fn(Size)) {
  for group, bits in marks {
    var left = bits
    while left != 0 {
      f(64 * group + left.trailing_zeros())
      left &= left - 1
    }
  }
}

fn bit_of(address: Size) -> u64 { u64(1) << (address % 64) }

// The machine's memory is just the words that were kept, so it has to run with `places`.
pub fn Image.machine(self) -> Machine {
  Machine { pc: @pc, registers: @registers, memory: @words, executed: @executed }
}

pub fn Image.places(self) -> Places { Places.of(@is_kept) }

// Says where each word is among those that were kept.
pub type Places { groups: List<Group> }

// 64 addresses in a row, and how many words are kept below them.
type Group { is_kept: u64, kept_before: Size }

fn Places.of(is_kept: [u64]) -> Places {
  var kept: Size = 0
  groups = is_kept.map(bits => {
    Group { is_kept: bits, kept_before: replace(edit kept, kept + bits.count_ones()) }
  })

  Places { groups }
}

pub inline fn Places.find(self, address: Int) -> Size? {
  group = try @groups.get(address >> 6)
  bit = u64(1) << (address & 63)
  if group.is_kept & bit == 0 { return none }
  group.kept_before + (group.is_kept & (bit - 1)).count_ones()
}
