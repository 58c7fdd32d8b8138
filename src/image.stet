// A copy of the machine's state that has only the words of memory which one slice uses.
import bytes { Bytes }
import ./code { Program, max_memory_words, register_count }
import ./machine { Fault, Machine, Step }
import ./marks { Places }
import ./model { State, state_of }
import ./trail { Trail }
import ./undo { Undo }

pub type Image {
  pub readonly pc: Size,
  pub readonly registers: [Int; register_count],
  pub readonly executed: Size,
  pub readonly memory_words: Size,
  pub readonly is_kept: List<u64>,  // A bit for each address.
  pub readonly words: List<Int>,    // Those that are kept, in order.
}
  // It only marks addresses that the memory has, and it has one word for each mark.
  claim marks.are_within(@is_kept, @memory_words)
  claim @words.size == marks.count(@is_kept)

pub Image is Bytes {
  version = 2

  fn upgrade(take old: ImageV1) -> Image { old.with_all_kept() }
}

const page_words = 512

// The first version had the whole memory. Each page leaves out the zeros at its end.
data ImageV1 {
  pc: Size,
  registers: [Int; register_count],
  executed: Size,
  memory_words: Size,
  pages: List<List<Int>>,
} where pages.size == memory_words.ceil_div(page_words)

pub ImageV1 is Bytes

fn ImageV1.with_all_kept(self) -> Image {
  claim never panics

  // No program has a larger memory, so none is set aside for an image that says so.
  size = if @memory_words <= max_memory_words { @memory_words } else { 0 }
  Image {
    pc: @pc,
    registers: @registers,
    executed: @executed,
    memory_words: size,
    is_kept: marks.full(size),
    words: List.filled_by(size, at => @pages[at / page_words].get(at % page_words) else 0),
  }
}

// What a plain run of a slice found.
pub data Visit { start: Image, path: u64, fingerprint: u64 }

// Copies what the next `instructions` need. It finds that out by running them, and then puts the
// machine back as it was.
pub simd fn visit(program: Program, edit running: Machine, instructions: Size) -> Visit
    fails Fault {
  require not running.is_halted
  spec origin = state_of(old running)

  claim if succeeds { running == old running }
  claim if succeeds {
    result.start.is_of(origin) and result.start.executed == old running.executed
  }

  claim if succeeds { covers(result.start.is_kept, program, origin, instructions) }

  Machine { pc, registers, digest, executed, .. } = running
  start_hash = trail.state_hash(running)
  var notes = Notes { is_kept: marks.empty(running.memory.size), undo: Undo.new(running.memory) }
  for done in 0..instructions {
    invariant notes.are_of(program, origin, done, state_of(running))

    run: ProofOnly<Progress> =
      proof_only(Progress { program, origin, done, state: state_of(running) })
    running.step_then(program, address => Size.of(address), step => notes.add(step, run))
  }

  Notes { is_kept, undo, followed } = take notes
  fingerprint = followed.fingerprint(start_hash, running)
  (running.pc, running.registers, running.executed) = (pc, registers, executed)
  (running.digest, running.is_halted) = (digest, false)
  undo.apply(edit running.memory, proof_only(origin.memory))

  words = marks.gather(is_kept, running.memory)
  start = Image { pc, registers, executed, memory_words: running.memory.size, is_kept, words }
  Visit { start, path: followed.path, fingerprint }
}

// Whether a run goes on for `count` instructions, and uses no word that isn't kept.
pub spec fn covers(is_kept: [u64], program: Program, origin: State, count: Int) -> Bool {
  every done in 0..count {
    model.step_after(program, origin, done) is some(step)
      and if step.address is some(address) { marks.has(is_kept, address) }
  }
}

// Whether it has the state's place and registers, and each word that it keeps is the state's.
pub spec fn Image.is_of(self, state: State) -> Bool {
  @pc == state.pc
    and @registers == state.registers
    and not state.is_halted
    and @memory_words == state.memory.size
    and marks.is_gathered(@is_kept, state.memory, @words, 64 * @is_kept.size)
}

// What a visit notes as it goes.
type Notes { is_kept: List<u64>, undo: Undo, followed: Trail = Trail.new() }

// A run from `origin` has come to `state`, after `done` instructions.
spec data Progress { program: Program, origin: State, done: Int, state: State }

spec fn Notes.are_of(self, program: Program, origin: State, done: Int, state: State) -> Bool {
  done >= 0
    and model.after(program, origin, done) == state
    and covers(@is_kept, program, origin, done)
    and marks.all_below(@is_kept, origin.memory.size)
    and @undo.leads_back(state.memory, origin.memory)
}

inline fn Notes.add(edit self, step: Step, run: ProofOnly<Progress>) {
  proved require @are_of(run.program, run.origin, run.done, run.state)
  proved require model.next_step(run.program, run.state) == step
  claim @are_of(run.program, run.origin, run.done + 1, model.applied(run.state, step))

  @followed.follow(step)
  address = step.address else return
  _ = marks.add(edit @is_kept, address)
  if step.op == :store {
    @undo.note_store(
      address,
      step.old_word,
      proof_only(run.state.memory),
      proof_only(run.origin.memory),
    )
  }
}

// The machine's memory is just the words that were kept, so it has to run with `places`.
pub fn Image.machine(self) -> Machine {
  Machine { pc: @pc, registers: @registers, memory: @words, executed: @executed }
}

pub fn Image.places(self) -> Places { Places.of(@is_kept) }

// An image restores the place, the registers, the count and every word that it keeps.
pub proof fn restores(image: Image, state: State) {
  require image.is_of(state)

  restored = image.machine()

  claim restored.pc == state.pc and restored.registers == state.registers
  claim restored.executed == image.executed and not restored.is_halted
  claim every address: Int {
    if image.places().find(address) is some(place) {
      restored.memory.get(place) is some(word) and state.memory.get(address) == word
    } else {
      not marks.has(image.is_kept, address)
    }
  }
}
