import ./assembler
import ./machine { Machine }
import ./trace { Survey }

// Runs a loop in batches from some registers, checks that against the plain machine, and returns
// how many of its 300 passes ran. r9 counts them.
fn passes_run(body: Str, r1: Int = 0, r2: Int = 0) -> Int {
  source = ".memory 400\ntop:\n{body}\nadd r9, r9, 1\nblt r9, 301, top\nhalt r0"
  program = assembler.assemble(source).program
  pass = trace.build_loop(Survey.of(program), 0) else panic("it isn't a loop")
  planned = plan.of(pass, program.memory_words) else panic("it has no plan")
  var batch = Batch { cells: List.filled(planned.cell_count, 77) }  // As another loop left them.

  var plain = Machine { memory: List.filled_by(400, at => (7 * at + 1) % 400) }
  (plain.registers[1], plain.registers[2]) = (r1, r2)
  var slots = plain.registers.list() + [0], memory = copy plain.memory
  var tallies = List.filled(pass.tally_count, 0)
  passes = batch.run(planned, edit slots, edit memory, edit tallies, 1000)
  while plain.registers[9] < passes { _ = plain.step(program) }
  expect slots == plain.registers.list() + [Int.wrap(plain.digest)] and memory == plain.memory
  passes
}

test "a loop runs until the pass that leaves it" {
  expect passes_run("load r2, r9, 0\nxor r1, r1, r2\nmul r1, r1, 0x100000001b3") == 300
  expect passes_run("mul r1, r1, 0x5851f42d4c957f2d\nadd r1, r1, 1\nstore r1, r9, 0") == 300
  expect passes_run("load r1, r1, 0\nadd r2, r2, r1") == 300
  expect passes_run("and r1, r1, 255\nload r1, r1, 3") == 300
  expect passes_run("add r1, r1, r2\nload r2, r9, 0") == 300
  expect passes_run("and r3, r9, 4\nbeq r3, 0, skip\nstore r9, r9, 0\nmul r1, r1, 3\nskip:", 1)
    == 300
}

test "an operation on either side of a branch is carried" {
  branch = each("beq", "bne", "blt", "bge")
  expect passes_run("and r3, r9, 4\n{branch} r3, 4, skip\nsub r1, r1, r9\nskip:", 1) == 300
  expect passes_run(
    "and r3, r9, 4\n{branch} r3, 4, other\nmul r1, r1, 3\njump end\nother: xor r1, r1, r9\nend:",
    1,
  ) == 300
}

test "a load that only some passes make reads the right words" {
  branch = each("beq", "bne")
  expect passes_run(
    "and r3, r9, 4\n{branch} r3, 0, skip\nload r2, r9, 50\nadd r1, r1, r2\nskip: set r2, 0"
  ) == 300
}

test "a batch stops before a fault" {
  expect passes_run("load r2, r9, -1") == 0
  expect passes_run("load r1, r1, 401") == 0
  expect passes_run("add r3, r9, 100\nload r2, r3, r1", 100) == 200
  expect passes_run("load r2, r9, 200") == 200
  expect passes_run("store r9, r1, 0\nsub r1, r1, 1", 150) == 151
  expect passes_run("store r9, r1, 0\nadd r1, r1, 3") == 134
  expect passes_run("load r1, r1, r9") < 300
  expect passes_run("sub r3, r9, 140\nrem r2, r9, r3") == 140
}

test "a batch stops before a word that an earlier pass should have stored" {
  expect passes_run("load r2, r9, 0\nstore r2, r9, 5") == 5
  expect passes_run("load r2, r9, 5\nstore r2, r9, 0") == 300
  expect passes_run("load r2, r1, -1\nstore r2, r1, 0\nsub r1, r1, 1", 399) == 300
  expect passes_run("load r2, r9, 0\nadd r2, r2, 1\nstore r2, r9, 0") == 300
  expect passes_run("store r9, r9, 0\nload r2, r9, 0") == 0
  expect passes_run("store r9, r9, 0\nstore r1, r9, 9") == 9
  expect passes_run("store r9, r9, 9\nstore r1, r9, 0") == 300
  expect passes_run("load r2, r0, 399\nstore r9, r9, 0") == 300
  expect passes_run("load r2, r0, 7\nstore r9, r0, 7") == 0
}

test "division is exact, with small numbers or large" (a: u32, b: u32) {
  top = each(0, 1 << 31, 1 << 53, Int.min_value())
  dividend = top -% 150 +% each(0, -150, Int(a))
  body = "div r3, r1, r2\nrem r4, r1, r2\nadd r5, r5, r3\nadd r6, r6, r4\nadd r1, r1, 1"
  expect passes_run(body, dividend, each(-1, 1, 3, 1 << 31, (1 << 31) - 1, Int(b) + 1)) == 300
}
