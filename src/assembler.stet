// Turns a program's text into code. README.md describes the language.
import ./code { Instruction, MemorySize, Op, Program, Register }

must only panic explicitly

pub data Label { name: Text, pc: Size }

// A program, and where in its text each instruction came from.
pub data Assembly { program: Program, line_numbers: List<Size>, labels: List<Label> }

pub type Problem =
  | unknown_word(Text)
  | operand_count(Int)  // How many were expected.
  | not_a_register(Text)
  | not_a_number(Text)
  | bad_name(Text)
  | defined_twice(Text)
  | bad_target(Text)
  | writes_r0
  | bad_memory_size
  | bad_ending

pub data Mistake { line_number: Size, problem: Problem }

pub Problem is Shown {
  fn text(self) -> Text {
    match self {
      :unknown_word(word) => "'{word}' isn't an instruction"
      :operand_count(count) => "expected {count.with_noun("operand")}"
      :not_a_register(word) => "'{word}' isn't a register from r0 to r15"
      :not_a_number(word) => "'{word}' isn't a 64-bit number or a name that's defined"
      :bad_name(word) => "'{word}' can't be a name"
      :defined_twice(word) => "'{word}' is defined twice"
      :bad_target(word) => "there's no instruction at '{word}'"
      :writes_r0 => "r0 is always 0, and can't be written"
      :bad_memory_size => "the memory can have 0 to {code.max_memory_words.with_commas()} words"
      :bad_ending => "the program has to end with halt, jump, jr or ret"
    }
  }
}

// An instruction whose operands haven't been read yet, since they may name later labels.
type Statement { line_number: Size, word: Str, operands: Str }

// What the first pass finds, apart from the statements.
type Definitions {
  values: Map<Text, Int> = Map(),
  labels: List<Label> = [],
  memory_words: MemorySize? = none,
}

pub fn assemble(source: Str) -> Assembly fails Mistake {
  var definitions = Definitions {}, statements = List<Statement>()
  for index, line in source.lines() {
    line_number = Size(index + 1)
    (word, operands) = definitions.read_line(line, statements.size) catch problem {
      fail Mistake { line_number, problem }
    } else continue

    statements.push(Statement { line_number, word, operands })
  }

  instructions = statements.map(statement => {
    definitions.instruction(statement, statements.size) catch problem {
      fail Mistake { line_number: statement.line_number, problem }
    }
  })

  program = Program.of(instructions, definitions.memory_words else 0)
    else fail Mistake { line_number: statements.last()?.line_number else 1, problem: :bad_ending }

  line_numbers = statements.map(statement => statement.line_number)
  Assembly { program, line_numbers, labels: definitions.labels }
}

// Names a place in the code for a person, by its line and the last label before it.
pub fn Assembly.place(self, pc: Size) -> Text {
  line_number = @line_numbers.get(pc) else panic("the place is outside the code")
  label = @labels.last_where(label => label.pc <= pc) else return "line {line_number}"
  "{label.name}, line {line_number}"
}

// Records the line's label or directive. Returns its instruction's word and operands, if it has
// any.
fn Definitions.read_line(edit self, line: Str, pc: Size) -> (Str, Str)? {
  var rest = line.cut(';').0.trim()
  if rest.cut(':') is (name, some(after)) {
    @define(name, pc)
    @labels.push(Label { name, pc })
    rest = after.trim()
  }

  if rest.is_empty() { return none }
  (word, after) = rest.cut_in(blank)
  operands = after else ""
  match word {
    ".const" => {
      [name, value] = split_operands(operands) else fail Problem.operand_count(2)
      @define(name, @number(value))
    }
    ".memory" => {
      [size] = split_operands(operands) else fail Problem.operand_count(1)
      if @memory_words is not none { fail Problem.defined_twice(word) }
      @memory_words = MemorySize.of(@number(size)) else fail Problem.bad_memory_size
    }
    else => return (word, operands)
  }

  none
}

const blank = ascii_set(" \t")

fn split_operands(operands: Str) -> List<Str> {
  if operands.is_blank() { [] } else { operands.split(',').map(operand => operand.trim()) }
}

fn Definitions.define(edit self, name: Str, value: Int) {
  if not is_name(name) { fail Problem.bad_name(name) }
  if @values.has(name) { fail Problem.defined_twice(name) }
  @values[name] = value
}

fn is_name(word: Str) -> Bool {
  first = word.get(0) else return false
  not first.is_digit()
    and not looks_like_register(word)
    and word.bytes.all(byte => byte.is_letter() or byte.is_digit() or byte == '_')
}

fn looks_like_register(word: Str) -> Bool {
  word.strip_prefix("r") is some(digits) and digits.parse_digits(10) is not none
}

fn register(word: Str) -> Register {
  if word.strip_prefix("r")?.parse_digits(10) is some(number) and number < code.register_count {
    return Register(u8(number))
  }

  fail Problem.not_a_register(word)
}

// Hexadecimal gives all 64 bits, so it can set the sign.
fn Definitions.number(self, word: Str) -> Int {
  if @values.get(word) is some(value) { return value }
  if word.strip_prefix("0x")?.parse_digits_u64(16) is some(bits) { return Int.wrap(bits) }
  word.to_int() else fail Problem.not_a_number(word)
}

// Reads an operand that may be a register or a number, as an Instruction's `second` and `constant`.
fn Definitions.operand(self, word: Str) -> (Register, Int) {
  if looks_like_register(word) { (register(word), 0) } else { (0, @number(word)) }
}

fn Definitions.target(self, word: Str, code_size: Size) -> u32 {
  if u32.of(@number(word)) is some(target) and target < code_size { return target }
  fail Problem.bad_target(word)
}

fn Definitions.instruction(self, statement: Statement, code_size: Size) -> Instruction {
  operands = split_operands(statement.operands)
  match statement.word {
    "set" => {
      [data, x] = operands else fail Problem.operand_count(2)
      @with_operands(:add, [data, "r0", x], code_size)
    }
    "ret" => {
      if not operands.is_empty() { fail Problem.operand_count(0) }
      Instruction { op: :jr, first: code.link_register }
    }
    else => {
      ops = Op.all
      op = ops.first_where(op => op.word == statement.word)
        else fail Problem.unknown_word(statement.word)
      @with_operands(op, operands, code_size)
    }
  }
}

fn Definitions.with_operands(self, op: Op, operands: [Str], code_size: Size) -> Instruction {
  match op.form {
    :compute => {
      [data_word, first_word, x] = operands else fail Problem.operand_count(3)
      (data, first) = (register(data_word), register(first_word))
      if op.writes_data and data == 0 { fail Problem.writes_r0 }
      (second, constant) = @operand(x)
      Instruction { op, data, first, second, constant }
    }
    :branch => {
      [first_word, x, target] = operands else fail Problem.operand_count(3)
      first = register(first_word)
      (second, constant) = @operand(x)
      Instruction { op, first, second, constant, target: @target(target, code_size) }
    }
    :direct => {
      [target] = operands else fail Problem.operand_count(1)
      data: Register = if op.writes_data { code.link_register } else { 0 }
      Instruction { op, data, target: @target(target, code_size) }
    }
    :register => {
      [first] = operands else fail Problem.operand_count(1)
      Instruction { op, first: register(first) }
    }
  }
}
