// What README.md says that a run is, for claims to use. None of this is built.
import ./code { Instruction, Op, Program, register_count }
import ./machine { Machine, Step }

pub data State { pc: Size, registers: [Int; register_count], memory: List<Int>, is_halted: Bool }

pub spec fn state_of(running: Machine) -> State {
  State {
    pc: running.pc,
    registers: running.registers,
    memory: running.memory,
    is_halted: running.is_halted,
  }
}

pub spec fn initial(program: Program) -> State {
  memory = List.filled(program.memory_words, 0)
  State { pc: 0, registers: [0; register_count], memory, is_halted: false }
}

// The state after some instructions, or none if the run halts or faults too soon.
pub spec fn after(program: Program, start: State, count: Int) -> State? {
  if count <= 0 { return start }
  before = try after(program, start, count - 1)
  applied(before, try next_step(program, before))
}

// How many instructions the block that begins at `pc` has.
pub spec fn block_size(program: Program, pc: Int) -> Int {
  decreases program.code.size - pc
  claim result >= 1

  instruction = program.code.get(pc) else return 1
  if instruction.op is :beq | :bne | :blt | :bge | :jump | :call | :jr | :halt { return 1 }
  1 + block_size(program, pc + 1)
}

// What a run does once it has run `count` instructions.
pub spec fn step_after(program: Program, start: State, count: Int) -> Step? {
  next_step(program, try after(program, start, count))
}

// It's none if the machine has halted, or if the instruction faults.
pub spec fn next_step(program: Program, state: State) -> Step? {
  if state.is_halted { return none }
  word = state.memory.get(next_address(program, state.pc, state.registers))
  step_given(program, state.pc, state.registers, word)
}

// The address that the instruction at `pc` uses, if it's a load or a store.
pub spec fn next_address(program: Program, pc: Size, registers: [Int; register_count]) -> Int {
  instruction = program.code.get(pc) else return 0
  registers[instruction.first] +% operand(instruction, registers)
}

spec fn operand(instruction: Instruction, registers: [Int; register_count]) -> Int {
  registers[instruction.second] +% instruction.constant
}

// `word` is what the memory has at the next address, which is all that a step needs of it.
pub spec fn step_given(
  program: Program,
  pc: Size,
  registers: [Int; register_count],
  word: Int?,
) -> Step? {
  instruction = try program.code.get(pc)
  (op, a, x) = (instruction.op, registers[instruction.first], operand(instruction, registers))
  if op is :div | :rem and x == 0 { return none }
  if op == :jr and not (0 <= a < program.code.size) { return none }

  if op is :load | :store {
    address = try Size.of(next_address(program, pc, registers))
    return Step { pc, op, instruction, address, old_word: try word, next_pc: pc + 1 }
  }

  next_pc = match op {
    :beq if a == x => Int(instruction.target)
    :bne if a != x => Int(instruction.target)
    :blt if a < x => Int(instruction.target)
    :bge if a >= x => Int(instruction.target)
    :jump | :call => Int(instruction.target)
    :jr => a
    :halt => pc
    else => pc + 1
  }

  Step { pc, op, instruction, address: none, old_word: 0, next_pc }
}

pub spec fn applied(state: State, step: Step) -> State {
  memory = if step.op == :store and step.address is some(address) and address < state.memory.size {
    state.memory.with_item_at(address, state.registers[step.instruction.data])
  } else {
    state.memory
  }

  registers = registers_after(state.registers, step)
  State { pc: step.next_pc, registers, memory, is_halted: step.op == :halt }
}

pub spec fn registers_after(registers: [Int; register_count], step: Step) -> [Int; register_count] {
  (a, x) = (registers[step.instruction.first], operand(step.instruction, registers))
  value = match step.op {
    :add => a +% x
    :sub => a -% x
    :mul => a *% x
    :div if x != 0 => Int.wrap(a / x)
    :rem if x != 0 => a % x
    :bit_and => a & x
    :bit_or => a | x
    :bit_xor => a ^ x
    :shl => a <<% (x & 63)
    :shr => Int.wrap(u64.wrap(a) >> (x & 63))
    :load => step.old_word
    :call => step.pc + 1
    else => return registers
  }

  var changed = registers
  changed[step.instruction.data] = value
  changed
}
