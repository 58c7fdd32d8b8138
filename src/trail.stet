// Hashes of what ran, by which one run of an interval is checked against another.
import splitmix
import ./code { Program }
import ./counts { BlockCount }
import ./machine { Machine, Step }
import ./model { State }

// A hash of the whole machine, with the digest standing for its memory.
pub fn state_hash(running: Machine) -> u64 {
  var hash = splitmix.mix(running.digest)
  for value in [running.pc, running.executed, Int(running.is_halted)] { hash = mixed(hash, value) }
  for value in running.registers { hash = mixed(hash, value) }
  hash
}

// Sums up a stretch of the first pass, by its block counts and the states that it starts and ends
// with. Traces and batches don't know the order of their blocks, but the starting state fixes that.
pub fn fingerprint(start_hash: u64, blocks: [BlockCount], end: Machine) -> u64 {
  var sum: u64 = 0
  for block in blocks { sum = sum +% block_hash(block.pc) *% u64(block.runs) }
  joined(start_hash, sum, end)
}

// Follows a plain run, an instruction at a time.
pub type Trail {
  // A hash of the blocks in the order that they ran, which fixes every instruction.
  pub readonly path: u64 = 1,
  pub readonly is_between_blocks: Bool = true,
  sum: u64 = 0,
}

pub fn Trail.new() -> Trail { Trail {} }

pub inline fn Trail.follow(edit self, step: Step) {
  if @is_between_blocks {
    @path = extended(@path, u64(step.pc))
    @sum = @sum +% block_hash(step.pc)
  }

  @is_between_blocks = step.op.ends_block()
}

// The trail that a run leaves in `count` instructions.
pub spec fn after(program: Program, origin: State, count: Int) -> Trail {
  if count <= 0 { return Trail.new() }
  var followed = after(program, origin, count - 1)
  if model.step_after(program, origin, count - 1) is some(step) { followed.follow(step) }
  followed
}

// What the first pass should have found for the same instructions.
pub fn Trail.fingerprint(self, start_hash: u64, end: Machine) -> u64 {
  joined(start_hash, @sum, end)
}

fn block_hash(pc: Size) -> u64 { splitmix.mix(u64(pc) + 1) }

fn extended(hash: u64, number: u64) -> u64 {
  (hash.rotate_left(23) ^ number) *% 0x9e37_79b9_7f4a_7c15
}

fn mixed(hash: u64, value: Int) -> u64 { splitmix.mix(hash ^ u64.wrap(value)) }

fn joined(start_hash: u64, sum: u64, end: Machine) -> u64 {
  extended(extended(start_hash, sum), state_hash(end))
}
