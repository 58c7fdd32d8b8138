// The instruction set of the invented machine.
//
// The machine has 16 registers of 64 bits, of which r0 is always 0, and a memory of 64-bit words.
// Its code is apart from its memory, and can't be changed.
import bytes { Bytes }

pub const register_count = 16

// The size of the machine's address space, in words. That's 512 MiB.
pub const max_memory_words = 1 << 26

pub type Register = u8 where it < register_count
pub type MemorySize = Int where 0 <= it <= max_memory_words

// `call` leaves its return address here.
pub const link_register: Register = 15

// How an instruction's operands are written. x is a register or a number.
pub type Form =
  | compute   // data, first, x
  | branch    // first, x, target
  | direct    // target
  | register  // first

pub table Op | word: Str | form: Form | writes_data: Bool {
  add        | "add"     | :compute   | true
  sub        | "sub"     | :compute   | true
  mul        | "mul"     | :compute   | true
  div        | "div"     | :compute   | true
  rem        | "rem"     | :compute   | true
  bit_and    | "and"     | :compute   | true
  bit_or     | "or"      | :compute   | true
  bit_xor    | "xor"     | :compute   | true
  shl        | "shl"     | :compute   | true
  shr        | "shr"     | :compute   | true
  load       | "load"    | :compute   | true
  store      | "store"   | :compute   | false
  beq        | "beq"     | :branch    | false
  bne        | "bne"     | :branch    | false
  blt        | "blt"     | :branch    | false
  bge        | "bge"     | :branch    | false
  jump       | "jump"    | :direct    | false
  call       | "call"    | :direct    | true
  jr         | "jr"      | :register  | false
  halt       | "halt"    | :register  | false
}

// A block begins wherever control arrives, and ends with the next instruction of this kind.
pub fn Op.ends_block(self) -> Bool { @form != :compute }

// Calls `f` with the op, from a separate place for each.
pub inline fn Op.as_literal<E>(self, f: fn(Op) fails E) fails E {
  match self {
    :add => f(:add)
    :sub => f(:sub)
    :mul => f(:mul)
    :div => f(:div)
    :rem => f(:rem)
    :bit_and => f(:bit_and)
    :bit_or => f(:bit_or)
    :bit_xor => f(:bit_xor)
    :shl => f(:shl)
    :shr => f(:shr)
    :load => f(:load)
    :store => f(:store)
    :beq => f(:beq)
    :bne => f(:bne)
    :blt => f(:blt)
    :bge => f(:bge)
    :jump => f(:jump)
    :call => f(:call)
    :jr => f(:jr)
    :halt => f(:halt)
  }
}

// Whether the run can need an instruction after this one.
pub fn Op.needs_next(self) -> Bool { self is not :jump | :jr | :halt }

// The operand x is the register `second` plus `constant`. One of the two is 0, so a single op
// serves for both a register and a number.
pub data Instruction {
  op: Op,
  data: Register = 0,  // The register that's written, or that `store` saves.
  first: Register = 0,
  second: Register = 0,
  target: u32 = 0,
  constant: Int = 0,
} where not (op.writes_data and data == 0), second == 0 or constant == 0

pub Instruction is Bytes

pub data Program { code: List<Instruction>, memory_words: MemorySize } where is_closed(code)

// Whether control can only leave the code by a `jr`, which is checked as it runs.
fn is_closed(code: [Instruction]) -> Bool {
  last = code.last() else return false
  not last.op.needs_next() and code.all(instruction => instruction.target < code.size)
}

pub fn Program.of(take code: List<Instruction>, memory_words: MemorySize) -> Program? {
  if is_closed(code) { Program { code, memory_words } } else { none }
}

// Writes the instruction as the assembler reads it, with a number in place of each name.
pub Instruction is Shown {
  fn text(self) -> Text {
    x = if @second == 0 { "{@constant}" } else { "r{@second}" }
    match @op.form {
      :compute => "{@op.word} r{@data}, r{@first}, {x}"
      :branch => "{@op.word} r{@first}, {x}, {@target}"
      :direct => "{@op.word} {@target}"
      :register => "{@op.word} r{@first}"
    }
  }
}
