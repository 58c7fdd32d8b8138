// A record of what ran just before a slice, with which a core can be warmed up.
//
// A slice that began with empty caches would look slower than its phase is. The record doesn't
// depend on the core's design, so one snapshot serves for caches of any size.
import bytes { Bytes }
import ./branch_log { BranchLog }
import ./code { Program }
import ./machine { Fault, Machine }
import ./timing { Branch, Core, Design, Learned, Line, Predictor }

pub data Warmth {
  lines: List<Line> = [],         // Each once, from the least recently used to the most.
  learned: Learned = Learned {},  // By a fresh predictor, from all of the branches.
}

pub Warmth is Bytes {
  version = 2

  fn upgrade(take old: WarmthV1) -> Warmth {
    Warmth { lines: old.lines, learned: learned_from(old.branches) }
  }
}

// The first version listed the latest branches, the oldest first.
data WarmthV1 { lines: List<Line> = [], branches: List<Branch> = [] }

pub WarmthV1 is Bytes

fn learned_from(branches: [Branch]) -> Learned {
  var predictor = Predictor {}
  for branch in branches { _ = predictor.learn(branch) }
  predictor.learned()
}

// Runs the machine until it has executed `goal` instructions in all, to the end of a block. Returns
// the lines that it used.
pub simd fn record(
  program: Program,
  edit running: Machine,
  goal: Int,
  edit branches: BranchLog,
) -> List<Line> fails Fault {
  var lines = List<Line>(), distinct_lines = 0, is_between_blocks = true
  while running.executed < goal or not is_between_blocks {
    running.step_then(
      program,
      address => Size.of(address),
      step => {
        is_between_blocks = step.op.ends_block()
        if timing.branch_of(step) is some(branch) { branches.add(branch) }
        if step.address is some(address) { lines.push(timing.line_of(address)) }
      },
    )

    if lines.size > 2 * distinct_lines + (1 << 17) {
      tidy(edit lines, program.memory_words)
      distinct_lines = lines.size
    }
  }

  tidy(edit lines, program.memory_words)
  lines.shrink_to_fit()
  lines
}

// The lines that a stretch of the run used, and how many instructions ran before it.
pub data Piece { from: Int, lines: List<Line> }

// Joins pieces that ran one after another. There may be thousands, so it tidies just once.
pub fn joined(pieces: [Piece], memory_words: Size) -> List<Line> {
  var lines = List<Line>()
  for piece in pieces { lines.extend(piece.lines) }
  if pieces.size > 1 { tidy(edit lines, memory_words) }
  lines.shrink_to_fit()
  lines
}

// Keeps only the last use of each line.
fn tidy(edit lines: List<Line>, memory_words: Size) {
  var is_seen = List.filled(timing.line_of(memory_words) / 64 + 1, u64(0)), first = lines.size
  for at in reverse 0..lines.size {
    line = lines[at]
    edit bits = is_seen[line / 64]
    lines[first - 1] = line
    first -= Int((~bits >> (line % 64)) & 1)
    bits |= u64(1) << (line % 64)
  }

  lines.remove_range(0, first)
}

pub fn Warmth.core(self, design: Design) -> Core {
  var core = Core.new(design)
  core.warm(@lines, @learned)
  core
}
