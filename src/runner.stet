// Runs a program quickly, a block at a time, and counts its blocks.
import ./code { Instruction, Program }
import ./machine { Fault, Machine }

// How often the block that begins at `pc` ran, and how many instructions it has.
pub data BlockCount { pc: u32, size: u32, runs: Size }

pub fn BlockCount.instructions(self) -> Int { Int(@size) * @runs }

// The block that begins at some pc.
type Block { size: u32, runs: Size }

// Between calls, no block has any runs and `seen` is empty. A fault ends the run, so neither the
// runner nor the machine may be used after one.
pub type Runner {
  code: List<Instruction>,
  blocks: List<Block>,
  seen: List<u32> = [],  // The blocks that have run, so that a large program's aren't all searched.
}

pub fn Runner.new(program: Program) -> Runner {
  var blocks = List.filled(program.code.size, Block { size: 1, runs: 0 })
  for pc, instruction in reverse program.code {
    if not instruction.op.ends_block() { blocks[pc].size = blocks[pc + 1].size + 1 }
  }

  Runner { code: program.code, blocks }
}

// Runs whole blocks until the machine has executed at least `goal` instructions in all, or halts.
// Returns the blocks in order of `pc`, so that the same counts give the same list.
pub fn Runner.run_until(edit self, edit running: Machine, goal: Int) -> List<BlockCount>
    fails Fault {
  run_blocks(@code, edit @blocks, edit @seen, edit running, goal)
  @seen.sort()
  blocks = @seen.map(pc => {
    BlockCount { pc, size: @blocks[pc].size, runs: replace(edit @blocks[pc].runs, 0) }
  })

  @seen.clear()
  blocks
}

// This is the hot loop. It has to agree with Machine.step, and shares no code with it so that each
// checks the other. Fusing pairs of instructions, or separate ops for constants, gained under 10%.
fn run_blocks(
  code: [Instruction],
  edit blocks: [Block],
  edit seen: List<u32>,
  edit running: Machine,
  goal: Int,
) fails Fault {
  if running.is_halted { return }

  edit memory = running.memory[..]
  var registers = running.registers, pc: Size = running.pc
  var left = goal - running.executed, unused = 0
  while left > 0 {
    if blocks[pc].runs == 0 { seen.push(u32(pc)) }
    blocks[pc].runs += 1
    left -= blocks[pc].size
    loop {
      instruction = code[pc]
      a = registers[instruction.first]
      x = registers[instruction.second] +% instruction.constant
      pc += 1
      match instruction.op {
        :add => registers[instruction.data] = a +% x
        :sub => registers[instruction.data] = a -% x
        :mul => registers[instruction.data] = a *% x
        :div => {
          if x == 0 { fail Fault { pc: pc - 1, kind: :division_by_zero } }
          registers[instruction.data] = if x == -1 { 0 -% a } else { a / x }
        }
        :rem => {
          if x == 0 { fail Fault { pc: pc - 1, kind: :division_by_zero } }
          registers[instruction.data] = if x == -1 { 0 } else { a % x }
        }
        :bit_and => registers[instruction.data] = a & x
        :bit_or => registers[instruction.data] = a | x
        :bit_xor => registers[instruction.data] = a ^ x
        :shl => registers[instruction.data] = a <<% (x & 63)
        :shr => registers[instruction.data] = Int.wrap(u64.wrap(a) >> (x & 63))
        :load => {
          at = a +% x
          if not (0 <= at < memory.size) { fail Fault { pc: pc - 1, kind: :bad_address(at) } }
          registers[instruction.data] = memory[at]
        }
        :store => {
          at = a +% x
          if not (0 <= at < memory.size) { fail Fault { pc: pc - 1, kind: :bad_address(at) } }
          memory[at] = registers[instruction.data]
        }
        :beq => {
          if a == x { pc = instruction.target }
          break
        }
        :bne => {
          if a != x { pc = instruction.target }
          break
        }
        :blt => {
          if a < x { pc = instruction.target }
          break
        }
        :bge => {
          if a >= x { pc = instruction.target }
          break
        }
        :jump => {
          pc = instruction.target
          break
        }
        :call => {
          registers[instruction.data] = pc
          pc = instruction.target
          break
        }
        :jr => {
          if not (0 <= a < code.size) { fail Fault { pc: pc - 1, kind: :bad_jump(a) } }
          pc = a
          break
        }
        :halt => {
          pc -= 1
          running.is_halted = true
          (unused, left) = (left, 0)
          break
        }
      }
    }
  }

  running.executed = goal - left - unused
  running.registers = registers
  running.pc = pc
}
