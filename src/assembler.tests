fn listing(source: Str) -> List<Text> {
  assemble(source).program.code.map(instruction => "{instruction}")
}

const sample = """
  ; Adds up the memory.
  .const size, 0x10
  .memory size
          set r1, size
  again:  sub r1, r1, 1   ; a comment: with a colon
          load\tr2,r0,r1
          call tally
          bne r1, r0, again
          halt r3
  tally:
          add r3, r3, r2
          ret
  """

test "labels, constants, comments and shorthands" {
  expect assemble(sample).program.memory_words == 16
  expect listing(sample) == [
    "add r1, r0, 16", "sub r1, r1, 1", "load r2, r0, r1", "call 6", "bne r1, 0, 1", "halt r3",
    "add r3, r3, r2", "jr r15",
  ]
}

test "a place is named by its label and line" {
  assembly = assemble(sample)
  expect assembly.place(0) == "line 4"
  expect assembly.place(2) == "again, line 6"
  expect assembly.place(6) == "tally, line 11"
}

test "numbers have 64 bits" {
  expect listing("set r1, 0xffffffffffffffff\nhalt r1")[0] == "add r1, r0, -1"
  expect listing("set r1, -9223372036854775808\nhalt r1")[0] == "add r1, r0, -9223372036854775808"
}

test "an instruction reads back as it's written" (op: Op, a: Register, b: Register, number: Int) {
  x = if number % 2 == 0 and b != 0 { "r{b}" } else { "{number}" }
  line = match op.form {
    :compute => "{op.word} r{max(b, 1)}, r{a}, {x}"
    :branch => "{op.word} r{a}, {x}, 1"
    :direct => "{op.word} 1"
    :register => "{op.word} r{a}"
  }

  expect listing("{line}\nhalt r0") == [line, "halt r0"]
}

fn problem_in(line: Str) -> Problem? {
  _ = assemble("start: .memory 1\n{line}\nhalt r0\nend:") catch mistake {
    expect mistake.line_number == 2
    return mistake.problem
  }

  none
}

test "each mistake is reported with its line" {
  expect problem_in("nop") == :unknown_word("nop")
  expect problem_in("add r1, r2") == :operand_count(3)
  expect problem_in("ret r1") == :operand_count(0)
  expect problem_in("add r1, 2, r3") == :not_a_register("2")
  expect problem_in("add r1, r2, r16") == :not_a_register("r16")
  expect problem_in("set r1, 9223372036854775808") == :not_a_number("9223372036854775808")
  expect problem_in("jump nowhere") == :not_a_number("nowhere")
  expect problem_in("r3:") == :bad_name("r3")
  expect problem_in(".const 2x, 1") == :bad_name("2x")
  expect problem_in("start:") == :defined_twice("start")
  expect problem_in(".memory 2") == :defined_twice(".memory")
  expect problem_in("jump end") == :bad_target("end")
  expect problem_in("jump -1") == :bad_target("-1")
  expect problem_in("set r0, 1") == :writes_r0
  expect problem_in("store r0, r0, 0") is none
  expect assemble(".memory 67108865") fails Mistake { line_number: 1, problem: :bad_memory_size }
}

test "control can't run off the end" {
  expect assemble("") fails Mistake { line_number: 1, problem: :bad_ending }
  expect assemble("halt r0\ncall 0") fails Mistake { line_number: 2, problem: :bad_ending }
}

test "damaged text is assembled or refused" (position: u16, byte: u8) {
  var text = copy sample.bytes
  text[Int(position) % text.size] = byte
  _ = assemble(text.utf8_lossy()) catch mistake { expect 1 <= mistake.line_number <= 13 }
}
