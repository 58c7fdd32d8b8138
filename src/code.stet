// The instruction set of the invented machine.
//
// The machine has 16 registers of 64 bits, of which r0 is always 0, and a memory of 64-bit words.
// Its code is apart from its memory, and can't be changed.

pub const register_count = 16

// The size of the machine's address space, in words. That's 512 MiB.
pub const max_memory_words = 1 << 26

pub type Register = u8 where it < register_count
pub type MemorySize = Int where 0 <= it <= max_memory_words

// `call` leaves its return address here.
pub const link_register: Register = 15

// How an instruction's operands are written. x is a register or a number.
pub type Form =
  | compute   // data, first, x
  | branch    // first, x, target
  | direct    // target
  | register  // first

pub table Op | form: Form | writes_data: Bool {
  add        | :compute   | true
  sub        | :compute   | true
  mul        | :compute   | true
  div        | :compute   | true
  rem        | :compute   | true
  band       | :compute   | true
  bor        | :compute   | true
  bxor       | :compute   | true
  shl        | :compute   | true
  shr        | :compute   | true
  load       | :compute   | true
  store      | :compute   | false
  beq        | :branch    | false
  bne        | :branch    | false
  blt        | :branch    | false
  bge        | :branch    | false
  jump       | :direct    | false
  call       | :direct    | true
  jr         | :register  | false
  halt       | :register  | false
}

// A block begins wherever control arrives, and ends with the next instruction of this kind.
pub fn Op.ends_block(self) -> Bool { @form != :compute }

// Whether the run can need an instruction after this one.
pub fn Op.needs_next(self) -> Bool { self is not :jump | :jr | :halt }

// The operand x is the register `second` plus `constant`. One of the two is 0, so a single op
// serves for both a register and a number.
pub data Instruction {
  op: Op,
  data: Register = 0,  // The register that's written, or that `store` saves.
  first: Register = 0,
  second: Register = 0,
  target: u32 = 0,
  constant: Int = 0,
} where not (op.writes_data and data == 0), second == 0 or constant == 0

// Control can only leave the code by a `jr`, which is checked as it runs.
pub data Program { code: List<Instruction>, memory_words: MemorySize }
  where 1 <= code.size <= u32.max_value(),
    not code[code.size - 1].op.needs_next(),
    code.all(instruction => instruction.target < code.size)
