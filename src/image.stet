// A copy of the machine's state that has only the words of memory which one slice uses.
import bytes { Bytes }
import ./code { Program, max_memory_words, register_count }
import ./machine { Fault, Machine, Step }
import ./marks { WordFinder }
import ./model { State, state_of }
import ./trail { Trail }
import ./undo { Undo }

pub type Image {
  pub readonly pc: Size,
  pub readonly registers: [Int; register_count],
  pub readonly executed: Size,
  pub readonly memory_words: Size,
  pub readonly is_kept: List<u64>,  // A bit for each address.
  pub readonly words: List<Int>,    // Those that are kept, in order.
}
  // It only marks addresses that the memory has, and it has one word for each mark.
  claim marks.are_within(@is_kept, @memory_words)
  claim @words.size == marks.count(@is_kept)

pub Image is Bytes {
  version = 2

  fn upgrade(take old: WholeImage) -> Image { old.with_all_kept() }
}

const page_words = 512

// The image in snapshot format 1 (see snapshot.stet), which has the whole memory. Each page leaves
// out the zeros at its end.
data WholeImage {
  pc: Size,
  registers: [Int; register_count],
  executed: Size,
  memory_words: Size,
  pages: List<List<Int>>,
} where pages.size == memory_words.ceil_div(page_words)

pub WholeImage is Bytes

fn WholeImage.with_all_kept(self) -> Image {
  claim never panics

  // No program has a larger memory, so none is set aside for an image that says so.
  size = if @memory_words <= max_memory_words { @memory_words } else { 0 }
  Image {
    pc: @pc,
    registers: @registers,
    executed: @executed,
    memory_words: size,
    is_kept: marks.full(size),
    words: List.filled_by(size, at => @pages[at / page_words].get(at % page_words) else 0),
  }
}

// What a plain run of a slice found.
pub data Visit { start: Image, followed: Trail, fingerprint: u64 }

// Copies what the next `instructions` need. It finds that out by running them, and then puts the
// machine back as it was.
pub simd fn visit(program: Program, edit running: Machine, instructions: Size) -> Visit
    fails Fault {
  require not running.is_halted
  spec origin = state_of(old running)

  claim if succeeds { running == old running }
  claim if succeeds {
    result.start.is_of(origin) and result.start.executed == old running.executed
  }

  claim if succeeds { covers(result.start.is_kept, program, origin, instructions) }
  claim if succeeds {
    result.followed == trail.after(program, origin, instructions)
  }

  Machine { pc, registers, digest, executed, .. } = running
  start_hash = trail.state_hash(running)
  var notes = Notes { is_kept: marks.empty(running.memory.size), undo: Undo.new(running.memory) }
  for done in 0..instructions {
    invariant notes.are_of(program, origin, done, state_of(running))

    run: ProofOnly<Progress> =
      proof_only(Progress { program, origin, done, state: state_of(running) })
    running.step_then(program, address => Size.of(address), step => notes.add(step, run))
  }

  Notes { is_kept, undo, followed } = take notes
  fingerprint = followed.fingerprint(start_hash, running)
  (running.pc, running.registers, running.executed) = (pc, registers, executed)
  (running.digest, running.is_halted) = (digest, false)
  undo.apply(edit running.memory, proof_only(origin.memory))

  words = marks.gather(is_kept, running.memory)
  start = Image { pc, registers, executed, memory_words: running.memory.size, is_kept, words }
  Visit { start, followed, fingerprint }
}

// Whether a run goes on for `count` instructions, and uses no word that isn't kept.
pub spec fn covers(is_kept: [u64], program: Program, origin: State, count: Int) -> Bool {
  every done in 0..count {
    model.step_after(program, origin, done) is some(step)
      and if step.address is some(address) { marks.has(is_kept, address) }
  }
}

// Whether it has the state's place and registers, and each word that it keeps is the state's.
pub spec fn Image.is_of(self, state: State) -> Bool {
  @memory_words == state.memory.size and mirrors(state_of(@machine()), @is_kept, state)
}

// Whether `part` is the same as `whole`, except that its memory has only the kept words.
spec fn mirrors(part: State, is_kept: [u64], whole: State) -> Bool {
  part.pc == whole.pc
    and part.registers == whole.registers
    and part.is_halted == whole.is_halted
    and marks.is_gathered(is_kept, whole.memory, part.memory, 64 * is_kept.size)
}

// Whether `part` mirrors a run from `origin` after `done` instructions.
pub spec fn Image.is_in_step(
  self,
  program: Program,
  origin: State,
  done: Int,
  part: State,
) -> Bool {
  opaque

  claim if done == 0 and @is_of(origin) and part == state_of(@machine()) { result }

  model.after(program, origin, done) is some(whole) and mirrors(part, @is_kept, whole)
}

// These two are the model's, for a state that has only the kept words.
pub spec fn Image.next_step(self, program: Program, part: State) -> Step? {
  if part.is_halted { return none }
  address = model.next_address(program, part.pc, part.registers)
  word: Int? = if marks.has(@is_kept, address) {
    part.memory.get(marks.rank(@is_kept, address))
  } else {
    none
  }

  model.step_given(program, part.pc, part.registers, word)
}

pub spec fn Image.applied(self, part: State, step: Step) -> State {
  model.applied(part, Step { ..step, address: Size.of(marks.rank(@is_kept, step.address else 0)) })
}

// While the image covers the run, its machine takes the same step as the whole one.
pub proof fn stays_in_step(image: Image, program: Program, origin: State, done: Int, part: State) {
  require done >= 0,
    image.is_in_step(program, origin, done, part),
    covers(image.is_kept, program, origin, done + 1)
  claim image.next_step(program, part) is some(step)
    and model.step_after(program, origin, done) == step
    and image.is_in_step(program, origin, done + 1, image.applied(part, step))

  if model.after(program, origin, done) is some(whole)
      and model.next_step(program, whole) is some(next)
      and next.address is some(address) {
    marks.stays_gathered(
      image.is_kept,
      whole.memory,
      part.memory,
      address,
      whole.registers[next.instruction.data],
    )
  }
}

// What a visit notes as it goes.
type Notes { is_kept: List<u64>, undo: Undo, followed: Trail = Trail.new() }

// A run from `origin` has come to `state`, after `done` instructions.
spec data Progress { program: Program, origin: State, done: Int, state: State }

spec fn Notes.are_of(self, program: Program, origin: State, done: Int, state: State) -> Bool {
  done >= 0
    and model.after(program, origin, done) == state
    and covers(@is_kept, program, origin, done)
    and marks.all_below(@is_kept, origin.memory.size)
    and @followed == trail.after(program, origin, done)
    and @undo.leads_back(state.memory, origin.memory)
}

inline fn Notes.add(edit self, step: Step, run: ProofOnly<Progress>) {
  proved require @are_of(run.program, run.origin, run.done, run.state)
  proved require model.next_step(run.program, run.state) == step
  claim @are_of(run.program, run.origin, run.done + 1, model.applied(run.state, step))

  @followed.follow(step)
  address = step.address else return
  _ = marks.add(edit @is_kept, address)
  if step.op == :store {
    @undo.note_store(
      address,
      step.old_word,
      proof_only(run.state.memory),
      proof_only(run.origin.memory),
    )
  }
}

// The machine's memory is just the words that were kept, so it has to run with `word_finder`.
pub fn Image.machine(self) -> Machine {
  Machine { pc: @pc, registers: @registers, memory: @words, executed: @executed }
}

pub fn Image.word_finder(self) -> WordFinder { WordFinder.of(@is_kept) }

// An image restores the place, the registers, the count and every word that it keeps.
pub proof fn restores(image: Image, state: State) {
  require image.is_of(state)

  restored = image.machine()

  claim restored.pc == state.pc and restored.registers == state.registers
  claim restored.executed == image.executed and not restored.is_halted
  claim every address: Int {
    if image.word_finder().find(address) is some(place) {
      restored.memory.get(place) is some(word) and state.memory.get(address) == word
    } else {
      not marks.has(image.is_kept, address)
    }
  }
}
