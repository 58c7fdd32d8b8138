import ./code { Op }

const lowest = Int.min_value()
const highest = Int.max_value()

fn run(instructions: List<Instruction>) -> Int? {
  program = Program { code: instructions, memory_words: 4 }
  var machine = Machine.new(program)
  while not machine.is_halted { _ = machine.step(program) }
  machine.answer(program)
}

fn set(data: code.Register, constant: Int) -> Instruction {
  Instruction { op: :add, data, constant }
}

fn halt(first: code.Register) -> Instruction { Instruction { op: :halt, first } }

fn compute(op: Op, a: Int, x: Int) -> Int? {
  run([set(1, a), set(2, x), Instruction { op, data: 3, first: 1, second: 2 }, halt(3)])
}

fn is_taken(op: Op, a: Int, x: Int) -> Bool {
  run([set(1, a), Instruction { op, first: 1, constant: x, target: 3 }, set(2, 1), halt(2)]) == 0
}

test "arithmetic wraps, and division rounds toward zero" {
  expect compute(:add, highest, 1) == lowest
  expect compute(:sub, 3, 5) == -2
  expect compute(:mul, highest, 2) == -2
  expect compute(:div, -7, 2) == -3 and compute(:rem, -7, 2) == -1
  expect compute(:div, lowest, -1) == lowest and compute(:rem, lowest, -1) == 0
}

test "bit operations" {
  expect compute(:bit_and, 12, 10) == 8
    and compute(:bit_or, 12, 10) == 14
    and compute(:bit_xor, 12, 10) == 6
  expect compute(:shl, 3, 63) == lowest and compute(:shl, 3, 65) == 6
  expect compute(:shr, -1, 60) == 15 and compute(:shr, -1, 64) == -1
}

test "branches compare signed numbers" {
  expect [-1, 0, 1].map(a => is_taken(:beq, a, 0)) == [false, true, false]
  expect [-1, 0, 1].map(a => is_taken(:bne, a, 0)) == [true, false, true]
  expect [-1, 0, 1].map(a => is_taken(:blt, a, 0)) == [true, false, false]
  expect [-1, 0, 1].map(a => is_taken(:bge, a, 0)) == [false, true, true]
}

test "memory starts as zeros, and keeps what's stored" {
  expect compute(:load, 1, 2) == 0
  store = Instruction { op: :store, data: 1, constant: 3 }
  expect run([set(1, 7), store, Instruction { op: :load, data: 2, constant: 3 }, halt(2)]) == 7
}

test "a call comes back to the instruction after it" {
  call = Instruction { op: :call, data: 15, target: 2 }
  expect run([call, halt(1), set(1, 9), Instruction { op: :jr, first: 15 }]) == 9
}

test "a bad address, a bad jump or a division by zero is a fault" {
  expect compute(each(Op.div, Op.rem), 1, 0) fails Fault { pc: 2, kind: :division_by_zero }
  expect compute(each(Op.load, Op.store), 2, 2) fails Fault { pc: 2, kind: :bad_address(4) }
  expect compute(:load, 0, -1) fails Fault { pc: 2, kind: :bad_address(-1) }
  expect run([set(1, 2), Instruction { op: :jr, first: 1 }]) fails Fault {
    pc: 1,
    kind: :bad_jump(2),
  }
}
