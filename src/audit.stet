// Checks the first pass against the plain machine, outside the slices.
import ./code { Program }
import ./counts { BlockCount }
import ./machine { Fault, Machine }
import ./model { state_of }
import ./profile { Profile }
import ./runner { Runner }
import ./trail { Trail }

// This is long enough for a few of the longest traces, or for a whole batch.
const default_spot_size = 1 << 14

// The plain machine can be ten times slower, so it only runs one instruction in this many.
const instructions_per_check = 512

// Runs the whole program again, and panics unless every interval is as the first pass found it.
pub simd fn check_all(program: Program, recorded: Profile) {
  // The program really runs that many instructions, and has then halted if there's an answer.
  claim model.after(program, model.initial(program), recorded.instructions) is some(end)
    and end.is_halted == (recorded.answer is not none)

  var running = Machine.new(program)
  for interval in recorded.intervals {
    invariant is_on_course(program, running)

    start_hash = trail.state_hash(running)
    var followed = Trail.new()
    for _ in 0..interval.instructions {
      if running.is_halted { disagree() }
      followed.follow(running.step(program) catch _ { disagree() })
    }

    if followed.fingerprint(start_hash, running) != interval.fingerprint { disagree() }
  }

  if running.executed != recorded.instructions { disagree() }
  if running.answer(program) != recorded.answer { disagree() }
}

spec fn is_on_course(program: Program, running: Machine) -> Bool {
  running.executed >= 0
    and model.after(program, model.initial(program), running.executed) == state_of(running)
}

// Checks a short stretch every so often, all through a run, however long its intervals are.
pub type SpotChecks { spot_size: Size, checked: Int = 0 } where spot_size > 0

pub fn SpotChecks.new(spot_size: Size = default_spot_size) -> SpotChecks {
  SpotChecks { spot_size }
}

// Does what `fast.run_until` does, and panics if it finds that to be wrong.
pub fn SpotChecks.run_until(
  edit self,
  program: Program,
  edit fast: Runner,
  edit running: Machine,
  goal: Int,
) -> List<BlockCount> fails Fault {
  claim if succeeds {
    counts.is_tidy(result, fast.block_sizes()) and fast.block_sizes() == (old fast).block_sizes()
  }

  while not running.is_halted and max(running.executed, @next_due()) < goal {
    earlier = fast.run_until(edit running, @next_due())

    start = running.executed
    (spot_goal, start_hash) = (min(goal, start + @spot_size), trail.state_hash(running))
    expected = look_ahead(program, edit running, spot_goal)
    blocks = fast.run_until(edit running, spot_goal)
    if trail.fingerprint(start_hash, blocks, running) != expected { disagree() }

    fast.carry_over(earlier + blocks)
    @checked += running.executed - start
  }

  fast.run_until(edit running, goal)
}

fn SpotChecks.next_due(self) -> Int { @checked * instructions_per_check }

fn disagree() -> never {
  panic("the first pass and the plain machine ran differently")
}

// Returns the fingerprint of a plain run to the end of the block that reaches `goal`, and puts the
// machine back. Unlike image.visit, it takes no longer if the memory is large.
fn look_ahead(program: Program, edit running: Machine, goal: Int) -> u64 fails Fault {
  Machine { pc, registers, digest, executed, is_halted, .. } = running
  start_hash = trail.state_hash(running)
  var followed = Trail.new(), undo = List<(Size, Int)>()
  running.run_until(program, goal, step => {
    followed.follow(step)
    if step.op == :store and step.address is some(address) { undo.push((address, step.old_word)) }
  })

  fingerprint = followed.fingerprint(start_hash, running)
  while undo.pop() is some((address, word)) { running.memory[address] = word }
  running = Machine { pc, registers, memory: running.memory.take(), digest, executed, is_halted }
  fingerprint
}
