// The detailed timing model: an in-order core that issues one instruction a cycle, with two levels
// of data cache and a branch predictor.
import ./code { Op, Program, register_count }
import ./machine { Machine, Step }

const line_words = 8
const ways = 8
const l1_cycles = 3
const l2_cycles = 14
const misprediction_cycles = 12
pub const history_size = 12
pub const predictor_size = 1 << history_size

pub type CacheKib = Int where 1 <= it <= 1 << 19, it.is_power_of_two(), "must be a power of two"
pub type Latency = Int where l2_cycles <= it <= 100_000

// The parts of the core that a user can choose.
pub data Design { l1_kib: CacheKib = 32, l2_kib: CacheKib = 512, memory_cycles: Latency = 120 }

pub data Timing { instructions: Int, cycles: Int }

// The number of a cache line of 64 bytes.
pub type CacheLine = u32

pub fn line_of(address: Size) -> CacheLine { u32(address / line_words) }

// A transfer of control that the core has to guess.
pub type Branch = conditional(pc: u32, is_taken: Bool) | indirect(pc: u32, target: u32)

pub inline fn branch_of(step: Step) -> Branch? {
  op = step.op
  if op.form == :branch {
    return :conditional(u32(step.pc), step.next_pc != step.pc + 1)
  }

  if op == :jr { :indirect(u32(step.pc), u32(step.next_pc)) } else { none }
}

// Each set lists its lines from the most recently used to the least.
type Cache { sets: List<[CacheLine; ways]> }

const no_line = u32.max_value()

fn Cache.new(kib: CacheKib) -> Cache {
  Cache { sets: List.filled(kib * 1024 / (8 * line_words * ways), [no_line; ways]) }
}

// Whether the line's set has an empty place, which would be its last.
inline fn Cache.has_room(self, line: CacheLine) -> Bool {
  @sets[line & (@sets.size - 1)][ways - 1] == no_line
}

// Returns whether the line was there. Afterward it is.
inline fn Cache.touch(edit self, line: CacheLine) -> Bool {
  edit set = @sets[line & (@sets.size - 1)]
  before = copy set
  var matches: u32 = 0
  for way in 0..ways {
    matches |= if before[way] == line { u32(1) << way } else { 0 }
  }

  // The lines ahead of it move down, or all of them if it wasn't there. This takes no branch.
  found = u32(matches.trailing_zeros())
  var moved = [line; ways]
  for way in 1..ways { moved[way] = before[way - 1] }
  for way in 0..ways {
    set[way] = if u32(way) <= found { moved[way] } else { before[way] }
  }

  matches != 0
}

// Which of a predictor's counters or targets a branch uses. Its history has the same range.
pub type PredictorIndex = u16 where it < predictor_size
pub type Counter = u8 where it <= 3

const fresh_counter: Counter = 1

// Two-bit counters that are chosen by the branch and the recent outcomes (gshare), and the last
// target of each indirect jump.
pub data Predictor {
  counters: [Counter; predictor_size] = [fresh_counter; predictor_size],
  targets: [u32; predictor_size] = [0; predictor_size],
  history: PredictorIndex = 0,
}

pub inline fn index_of(pc: u32, history: PredictorIndex) -> PredictorIndex {
  PredictorIndex((pc ^ history) % predictor_size)
}

pub inline fn extended(history: PredictorIndex, is_taken: Bool) -> PredictorIndex {
  PredictorIndex((2 * Int(history) + Int(is_taken)) % predictor_size)
}

pub inline fn counted(counter: Counter, is_taken: Bool) -> Counter {
  Counter((Int(counter) + 2 * Int(is_taken) - 1).clamp(0, 3))
}

// Returns whether the guess was right.
pub inline fn Predictor.learn(edit self, branch: Branch) -> Bool {
  match branch {
    :conditional(pc, is_taken) => {
      index = index_of(pc, @history)
      counter = @counters[index]
      @counters[index] = counted(counter, is_taken)
      @history = extended(@history, is_taken)
      (counter >= 2) == is_taken
    }
    :indirect(pc, target) => replace(edit @targets[index_of(pc, 0)], target) == target
  }
}

// How a predictor differs from a fresh one.
pub data Learned {
  counters: List<(PredictorIndex, Counter)> = [],
  targets: List<(PredictorIndex, u32)> = [],
  history: PredictorIndex = 0,
}

pub fn Predictor.learned(self) -> Learned {
  var learned = Learned { history: @history }
  for index in 0..predictor_size {
    if @counters[index] != fresh_counter {
      learned.counters.push((PredictorIndex(index), @counters[index]))
    }

    if @targets[index] != 0 {
      learned.targets.push((PredictorIndex(index), @targets[index]))
    }
  }

  learned
}

pub fn Learned.predictor(self) -> Predictor {
  var predictor = Predictor { history: @history }
  for (index, counter) in @counters { predictor.counters[index] = counter }
  for (index, target) in @targets { predictor.targets[index] = target }
  predictor
}

pub type Core {
  l1: Cache,
  l2: Cache,
  memory_cycles: Latency,
  predictor: Predictor = Predictor {},
  ready_at: [Int; register_count] = [0; register_count],  // The cycle when each value arrives.
  pub readonly cycle: Int = 0,
}

pub fn Core.new(design: Design) -> Core {
  Core {
    l1: Cache.new(design.l1_kib),
    l2: Cache.new(design.l2_kib),
    memory_cycles: design.memory_cycles,
  }
}

// Returns how many cycles the line takes to arrive, and whether it took an empty place in l2.
inline fn Core.fetch(edit self, line: CacheLine) -> (Int, Bool) {
  if @l1.touch(line) { return (l1_cycles, false) }
  has_room = @l2.has_room(line)
  if @l2.touch(line) { (l2_cycles, false) } else { (@memory_cycles, has_room) }
}

// Uses the lines in order, and takes on what a predictor has learned, in no cycles.
pub simd fn Core.warm(edit self, lines: [CacheLine], learned: Learned) {
  for line in lines { _ = @fetch(line) }
  @predictor = learned.predictor()
}

table compute_cycles(op: Op) -> Int {
  :mul         => 3
  :div or :rem => 20
  else         => 1
}

// An instruction waits for its operands, so a slow load only costs time once its value is needed.
// Returns whether it's a load that missed both caches, and took an empty place in the second.
pub inline fn Core.issue(edit self, step: Step) -> Bool {
  instruction = step.instruction
  @cycle = max(@cycle + 1, max(@ready_at[instruction.first], @ready_at[instruction.second]))
  if step.op == :store { @cycle = max(@cycle, @ready_at[instruction.data]) }

  (latency, took_empty_place) = if step.address is some(address) {
    @fetch(line_of(address))
  } else {
    (compute_cycles(step.op), false)
  }

  if step.op.writes_data { @ready_at[instruction.data] = @cycle + latency }
  if branch_of(step) is some(branch) {
    @cycle += misprediction_cycles * Int(not @predictor.learn(branch))
  }

  took_empty_place and step.op == :load
}

// Times a whole run in detail, which is what the slices stand in for. With a limit, the run ends
// with the block that reaches it.
pub simd fn measure(program: Program, design: Design, limit: Int?) -> Timing fails machine.Fault {
  var running = Machine.new(program), core = Core.new(design)
  running.run_until(program, limit else Int.max_value(), step => { _ = core.issue(step) })
  Timing { instructions: running.executed, cycles: core.cycle }
}
