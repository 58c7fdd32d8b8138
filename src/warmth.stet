// A record of what ran just before a slice, with which a core can be warmed up.
//
// A slice that began with empty caches would look slower than its phase is. The record doesn't
// depend on the core's design, so one snapshot serves for caches of any size.
import ./code { Program }
import ./machine { Fault, Machine }
import ./timing { Branch, Core, Design, Line }

// This is several for each of the predictor's counters.
const branches_kept = 1 << 14

pub data Warmth {
  lines: List<Line> = [],       // Each once, from the least recently used to the most.
  branches: List<Branch> = [],  // The oldest first.
}

// Runs the machine until it has executed `goal` instructions in all, and records what it used.
pub fn record(program: Program, edit running: Machine, goal: Int) -> Warmth fails Fault {
  var last_used = List.filled(Int(timing.line_of(running.memory.size)) + 1, 0)
  var lines = List<Line>(), branches = Deque<Branch>()
  while running.executed < goal {
    step = running.step(program)
    if step.address is some(address) {
      line = timing.line_of(address)
      if last_used[line] == 0 { lines.push(line) }
      last_used[line] = running.executed
    }

    if timing.branch_of(step) is some(branch) {
      if branches.size == branches_kept { branches.pop_front() }
      branches.push_back(branch)
    }
  }

  lines.sort_by_int(line => last_used[line])
  Warmth { lines, branches: branches.map(branch => branch) }
}

pub fn Warmth.core(self, design: Design) -> Core {
  var core = Core.new(design)
  core.warm(@lines, @branches)
  core
}
