// A record of what ran just before a slice, with which a core can be warmed up.
//
// A slice that began with empty caches would look slower than its phase is. The record doesn't
// depend on the core's design, so one snapshot serves for caches of any size.
import ./code { Program }
import ./counts
import ./machine { Fault, Machine }
import ./runner { Runner }
import ./timing { Branch, Core, Design, Line }

// This is several for each of the predictor's counters.
pub const branches_kept = 1 << 14

// How many instructions the runner is given at a time.
const shortest_stretch = 1 << 10
const longest_stretch = 1 << 18

pub data Warmth {
  lines: List<Line> = [],       // Each once, from the least recently used to the most.
  branches: List<Branch> = [],  // The oldest first.
}

// Runs the machine until it has executed `goal` instructions in all, to the end of a block, and
// records what it used. `logging` has to log its addresses.
//
// Only the plain machine can list branches. So `branches_left` counts down as they run, and those
// before the last `branches_kept` of that count may be left out.
pub fn record(
  program: Program,
  edit logging: Runner,
  edit running: Machine,
  goal: Int,
  edit branches_left: Int,
) -> Warmth fails Fault {
  var warmth = Warmth {}, distinct_lines = 0, is_between_blocks = true
  while running.executed < goal or not is_between_blocks {
    // Each branch is an instruction, so no more than `spare` of them can run in the stretch.
    spare = min(branches_left - branches_kept, longest_stretch)
    if spare >= shortest_stretch {
      blocks = logging.run_until(edit running, min(goal, running.executed + spare))
      branches_left -= counts.branches_in(program, blocks)
      logging.drain_log(address => warmth.lines.push(timing.line_of(address)))
    } else {
      step = running.step(program)
      is_between_blocks = step.instruction.op.ends_block()
      if step.address is some(address) { warmth.lines.push(timing.line_of(address)) }
      if timing.branch_of(step) is some(branch) {
        warmth.branches.push(branch)
        branches_left -= 1
      }
    }

    if warmth.lines.size > 2 * distinct_lines + (1 << 17) {
      warmth.tidy(program.memory_words)
      distinct_lines = warmth.lines.size
    }
  }

  warmth.tidy(program.memory_words)
  warmth.lines.shrink_to_fit()
  warmth
}

// The record of a stretch of the run, and how many instructions ran before it.
pub data Piece { from: Int, warmth: Warmth }

// Joins pieces that ran one after another. There may be thousands, so it tidies just once, and
// copies branches from only the last few.
pub fn joined(pieces: [Piece], memory_words: Size) -> Warmth {
  var warmth = Warmth {}, later_branches = pieces.sum(piece => piece.warmth.branches.size)
  for piece in pieces {
    warmth.lines.extend(piece.warmth.lines)
    later_branches -= piece.warmth.branches.size
    if later_branches < branches_kept { warmth.branches.extend(piece.warmth.branches) }
  }

  if pieces.size > 1 { warmth.tidy(memory_words) }
  warmth.lines.shrink_to_fit()
  warmth
}

// Keeps only the last use of each line, and the latest branches.
fn Warmth.tidy(edit self, memory_words: Size) {
  var is_seen = List.filled(timing.line_of(memory_words) / 64 + 1, u64(0)), first = @lines.size
  for at in reverse 0..@lines.size {
    line = @lines[at]
    edit bits = is_seen[line / 64]
    @lines[first - 1] = line
    first -= Int((~bits >> (line % 64)) & 1)
    bits |= u64(1) << (line % 64)
  }

  @lines.remove_range(0, first)
  @branches.remove_range(0, max(@branches.size - branches_kept, 0))
}

pub fn Warmth.core(self, design: Design) -> Core {
  var core = Core.new(design)
  core.warm(@lines, @branches)
  core
}
