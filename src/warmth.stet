// A record of what ran just before a slice, with which a core can be warmed up.
//
// A slice that began with empty caches would look slower than its phase is. The record doesn't
// depend on the core's design, so one snapshot serves for caches of any size.
import bytes { Bytes }
import ./branch_log { BranchLog }
import ./code { Program }
import ./machine { Fault, Machine }
import ./timing { Branch, Core, Design, Learned, CacheLine, Predictor }

pub data Warmth {
  lines: List<CacheLine> = [],    // Each once, from the least recently used to the most.
  learned: Learned = Learned {},  // By a fresh predictor, from all of the branches.
}

pub Warmth is Bytes {
  version = 2

  fn upgrade(take old: ListedWarmth) -> Warmth {
    Warmth { lines: old.lines, learned: learned_from(old.branches) }
  }
}

// The warmth in snapshot formats 1 to 3 (see snapshot.stet), which lists the latest branches, the
// oldest first.
data ListedWarmth { lines: List<CacheLine> = [], branches: List<Branch> = [] }

pub ListedWarmth is Bytes

fn learned_from(branches: [Branch]) -> Learned {
  var predictor = Predictor {}
  for branch in branches { _ = predictor.learn(branch) }
  predictor.learned()
}

// A use of a line, and how many warm-ups had begun by then.
type Use { line: CacheLine, begun: u32 }

// Records any number of warm-ups at once, which finish in the order that they began. They share one
// list of lines, of which each has the part since it began.
pub type Recorder {
  pub readonly begun: u32 = 0,
  finished: u32 = 0,
  used: List<Use> = [],  // The oldest first.
  tidy_size: Size = 0,   // How many were left when it was last tidied.
  branches: BranchLog = BranchLog.new(),
}

pub fn Recorder.new() -> Recorder { Recorder {} }

pub fn Recorder.begin(edit self) {
  @begun += 1
  @branches.begin()
}

// Does what `running.run_until` does, and records it. While no warm-up is under way, the machine
// may be run by other means.
pub simd fn Recorder.run_until(edit self, program: Program, edit running: Machine, goal: Int)
    fails Fault {
  running.run_until(program, goal, step => {
    if timing.branch_of(step) is some(branch) { @branches.add(branch) }
    if step.address is some(address) {
      @used.push(Use { line: timing.line_of(address), begun: @begun })
      if @used.size > 2 * @tidy_size + (1 << 17) { @tidy(program.memory_words) }
    }
  })
}

// Ends the oldest warm-up.
pub fn Recorder.finish(edit self, memory_words: Size) -> Warmth {
  @tidy(memory_words)
  @finished += 1
  Warmth { lines: @used.map(use => use.line), learned: @branches.finish() }
}

// Keeps only the last use of each line, since the oldest warm-up began.
fn Recorder.tidy(edit self, memory_words: Size) {
  var is_seen = List.filled(timing.line_of(memory_words) / 64 + 1, u64(0)), first = @used.size
  for at in reverse @used.partition_point(use => use.begun <= @finished)..@used.size {
    use = @used[at]
    edit bits = is_seen[use.line / 64]
    @used[first - 1] = use
    first -= Int((~bits >> (use.line % 64)) & 1)
    bits |= u64(1) << (use.line % 64)
  }

  @used.remove_range(0, first)
  @tidy_size = @used.size
}

pub fn Warmth.core(self, design: Design) -> Core {
  var core = Core.new(design)
  core.warm(@lines, @learned)
  core
}
