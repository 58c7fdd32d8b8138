// The machine's state, and what each instruction does to it, one instruction at a time.
import ./code { Instruction, Op, Program, register_count }
import ./digest
import ./model { state_of }

pub data Machine {
  pc: Size = 0,
  registers: [Int; register_count] = [0; register_count],
  memory: List<Int>,
  digest: u64 = 0,    // Of the memory, if that began as zeros. Every store keeps it up to date.
  executed: Int = 0,  // How many instructions have run so far.
  is_halted: Bool = false,
}

pub type FaultKind = bad_address(Int) | bad_jump(Int) | division_by_zero

// The program did something that the machine can't, in the instruction at `pc`.
pub data Fault { pc: Size, kind: FaultKind }

pub FaultKind is Shown {
  fn text(self) -> Text {
    match self {
      :bad_address(address) => "address {address} is outside the memory"
      :bad_jump(target) => "a jump to {target} is outside the code"
      :division_by_zero => "division by zero"
    }
  }
}

// What a timing model needs to know about an instruction that has run.
pub data Step {
  pc: Size,
  op: Op,  // The instruction's.
  instruction: Instruction,
  address: Size?,  // The word that was loaded or stored.
  old_word: Int,   // What that word held before.
  next_pc: Size,
}

pub fn Machine.new(program: Program) -> Machine {
  claim state_of(result) == model.initial(program) and result.executed == 0

  Machine { memory: List.filled(program.memory_words, 0) }
}

// Runs one instruction. Arithmetic wraps, and a shift uses the low six bits of its count.
pub inline fn Machine.step(edit self, program: Program) -> Step fails Fault {
  claim fails == (model.next_step(program, state_of(old self)) is none)
  claim if succeeds {
    model.next_step(program, state_of(old self)) == result
      and state_of(self) == model.applied(state_of(old self), result)
      and @executed == old @executed + 1
  }

  @execute(program, program.code[@pc].op, address => Size.of(address))
}

// The same, for a machine that may have only some of its memory. `place_of` says where a word is in
// it. Each op gets its own copy of `visit`, in which any test of the op is already decided.
pub inline fn Machine.step_then<E>(
  edit self,
  program: Program,
  place_of: fn(Int) -> Size?,
  visit: fn(Step) fails E,
) fails Fault | E {
  op = program.code[@pc].op
  op.as_literal(literal => visit(@execute(program, literal, place_of)))
}

// Runs to the end of the block that brings the count to `goal`, or until it halts, and passes on
// each step. The machine has to be between blocks, and runs nothing if it has reached the goal.
pub inline fn Machine.run_until(edit self, program: Program, goal: Int, visit: fn(Step))
    fails Fault {
  var is_between_blocks = true
  while not @is_halted and not (is_between_blocks and @executed >= goal) {
    @step_then(
      program,
      address => Size.of(address),
      step => {
        visit(step)
        is_between_blocks = step.op.ends_block()
      },
    )
  }
}

inline fn Machine.execute(edit self, program: Program, op: Op, place_of: fn(Int) -> Size?) -> Step
    fails Fault {
  require not @is_halted

  pc = @pc
  instruction = program.code[pc]
  data = instruction.data
  a = @registers[instruction.first]
  x = @registers[instruction.second] +% instruction.constant
  var next_pc: Size = pc + 1, address: Size? = none, old_word = 0
  match op {
    :add => @registers[data] = a +% x
    :sub => @registers[data] = a -% x
    :mul => @registers[data] = a *% x
    :div | :rem if x == 0 => fail Fault { pc, kind: :division_by_zero }
    :div => @registers[data] = Int.wrap(i128(a) / i128(x))
    :rem => @registers[data] = Int(i128(a) % i128(x))
    :bit_and => @registers[data] = a & x
    :bit_or => @registers[data] = a | x
    :bit_xor => @registers[data] = a ^ x
    :shl => @registers[data] = a <<% (x & 63)
    :shr => @registers[data] = Int.wrap(u64.wrap(a) >> (x & 63))
    :load | :store => {
      at = a +% x
      place = place_of(at) else fail Fault { pc, kind: :bad_address(at) }
      old_word = @memory.get(place) else fail Fault { pc, kind: :bad_address(at) }
      if op == :load {
        @registers[data] = old_word
      } else {
        @memory[place] = @registers[data]
        @digest = @digest +% digest.change(at, old_word, @registers[data])
      }

      address = at
    }
    :beq => if a == x { next_pc = instruction.target }
    :bne => if a != x { next_pc = instruction.target }
    :blt => if a < x { next_pc = instruction.target }
    :bge => if a >= x { next_pc = instruction.target }
    :jump => next_pc = instruction.target
    :call => {
      @registers[data] = pc + 1
      next_pc = instruction.target
    }
    :jr => {
      if not (0 <= a < program.code.size) { fail Fault { pc, kind: :bad_jump(a) } }
      next_pc = a
    }
    :halt => {
      @is_halted = true
      next_pc = pc
    }
  }

  @pc = next_pc
  @executed += 1
  Step { pc, op, instruction, address, old_word, next_pc }
}

// A word that was changed without its digest stays out of step with it through any later store. So
// one such check, when a machine's work is done, covers every digest that it had on the way.
pub fn Machine.check_digest(self) {
  if @digest != digest.of(@memory) { panic("the memory doesn't match its digest") }
}

// The value that a program which has halted gave to `halt`.
pub fn Machine.answer(self, program: Program) -> Int? {
  if @is_halted { @registers[program.code[@pc].first] } else { none }
}
