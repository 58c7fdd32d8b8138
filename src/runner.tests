import bytes
import random
import ./assembler
import ./code { Op }
import ./digest
import ./helpers { SourceLine, application_of, plain_interval, program_of, tight_loop_of }

// Runs both ways in several stretches, and compares everything after each.
fn expect_agreement(program: Program, size: Int, patience: Size = 0) {
  var plain = Machine.new(program)
  var fast = Machine.new(program)
  var runner = Runner.new(program, 8 * size, patience)
  for _ in 0..8 {
    goal = fast.executed + size
    expected = plain_interval(program, edit plain, size) catch fault {
      _ = runner.run_until(edit fast, goal) catch fast_fault {
        expect fast_fault == fault
        return
      }

      panic("the runner missed a fault")
    }

    blocks = runner.run_until(edit fast, goal)
    expect fast == plain and fast.digest == digest.of(fast.memory)
    expect Map.of(blocks, block => (Int(block.pc), Int(block.runs))) == expected.block_runs
    expect blocks.map(block => block.pc).is_sorted() and blocks.size == expected.block_runs.size
    expect blocks.sum(block => Int(block.size) * block.runs) == expected.pcs.size
  }
}

test "the runner agrees with the plain machine" (lines: List<SourceLine>, size: u8, patience: u8) {
  expect_agreement(program_of(lines), size, patience % 4)
}

test "the runner agrees on programs with loops and routines" (seed: u64, size: u16, patience: u8) {
  // Words are only fetched ahead in a large memory.
  expect_agreement(application_of(seed, each(1100, 1 << 17)), size % 2000, patience % 4)
}

test "the runner agrees on short loops whose loads and stores meet" (seed: u64) {
  for more in 0..20 {
    expect_agreement(tight_loop_of(seed *% 20 +% u64(more)), 250, more % 3)
  }
}

test "the runner goes on when its traces have used up the slots" {
  var source = "top:\n"
  for i in 0..80_000 {
    source.add(
      "xor r1, r1, {i}\nadd r1, r1, r2\n{if i % 99 == 0 { "bne r2, 0, top\n" } else { "" }}"
    )
  }

  expect_agreement(assembler.assemble("{source}jump top").program, 40_000)
}

fn Runner.bytes_held(self) -> Int { bytes.memory_size(self) else panic("it can't be measured") }

test "a block that never runs takes no more memory as a stretch goes on" {
  program = assembler.assemble("top: beq r1, 1, skip\nadd r2, r2, 1\nskip: jump top").program
  var running = Machine.new(program), runner = Runner.new(program), held = List<Int>()
  for _ in 0..20 {
    runner.spend(edit running, 100)
    runner.settle(edit running, 100)
    held.push(runner.bytes_held())
  }

  expect held[19] == held[9]
}

// Runs each body in a busy loop of its own, one after another.
fn after_loops(bodies: [Text]) -> Runner {
  var source = ".memory 400\n"
  for i, body in bodies {
    source.add("add r9, r10, 300\nloop{i}:\n{body}sub r9, r9, 1\nbne r9, 0, loop{i}\n")
  }

  program = assembler.assemble("{source}halt r0").program
  var plain = Machine.new(program), fast = Machine.new(program)
  var runner = Runner.new(program, patience: 1)
  while not fast.is_halted { _ = runner.run_until(edit fast, fast.executed + 500) }
  while not plain.is_halted { _ = plain.step(program) }
  expect fast == plain
  runner
}

test "a hundred loops in batches take little memory" {
  body = "set r1, r9\n" + "xor r1, r1, 5\nmul r1, r1, 3\n".repeat(13)
  runner = after_loops(List.filled(100, body))
  expect runner.loops.size == 100 and runner.bytes_held() < 2_000_000
}

test "whatever its loops do, a runner keeps under 500 bytes for each instruction" (seed: u64) {
  var rng = random.new(seed)
  bodies = List.filled_by(
    40,
    _ => "set r1, r9\n"
      + List
        .filled_by(1 + rng.below(12), _ => {
          op = Op.all[rng.below(Int(Op.beq))]
          "{op.word} r1, {if op is :load | :store { "r9" } else { "r1" }}, {1 + rng.below(99)}\n"
        })
        .join(""),
  )

  (few, many) = (after_loops(bodies[..10]), after_loops(bodies))
  expect many.bytes_held() - few.bytes_held() < 500 * (many.entries.size - few.entries.size)
}

// Every share is added up each time that its trace is settled.
fn expect_few_shares(program: Program) {
  built = trace.build(Survey.of(program), 0, trace.max_full_size)
  expect built.shares.size <= 6 * built.size
}

test "a chain of short branches is quick to count" {
  chain = List.filled_by(62, pc => "beq r1, {pc + 1}, {min(pc + 2, 62)}\n").join("")
  expect_few_shares(assembler.assemble("{chain}jump 0").program)
}

test "any tangle of short branches is quick to count, and its counts are right" (seed: u64) {
  var rng = random.new(seed), source = ""
  (end, reach) = (1 + rng.below(60), 1 + rng.below(20))
  for pc in 0..end {
    target = min(pc + 1 + rng.below(reach), end)
    source.add(match rng.below(12) {
      0 => "add r2, r2, {pc}\n"
      1 => "{["bne", "blt", "bge"][rng.below(3)]} r1, {rng.below(32)}, {target}\n"
      else => "beq r1, {rng.below(32)}, {target}\n"
    })
  }

  program = assembler.assemble("{source}add r1, r1, 1\nand r1, r1, 31\njump 0").program
  expect_few_shares(program)
  expect_agreement(program, 500, each(0, 3))
}

test "a load that's skipped doesn't fault, even with no memory at all" {
  source =
    ".memory {each(0, 1)}\ntop: beq r1, 0, skip\nload r2, r0, 9\nskip: add r3, r3, 1\njump top"
  expect_agreement(assembler.assemble(source).program, 100)
}

test "a fault that comes once the code is compiled is reported in the same way" {
  fault = each(
    "load r2, r1, 0\nset r2, 0",
    "store r1, r1, 0",
    "sub r2, r1, 300\nrem r3, r1, r2",
    "shr r2, r1, 8\nmul r2, r2, 999\nadd r2, r2, next\njr r2\nnext:",
    "and r2, r1, 8\nbeq r2, 0, next\n{each("load", "store")} r2, r1, 0\nnext:",
  )

  // Mixing r4 keeps the loop from being run in batches.
  mix = each("", "shl r5, r4, 3\nxor r4, r4, r5")
  program = assembler.assemble(".memory 300\ntop: add r1, r1, 1\n{mix}\n{fault}\njump top").program
  var running = Machine.new(program), runner = Runner.new(program, 100, 0)
  expect runner.run_until(edit running, 10_000) fails Fault { .. }
  expect_agreement(program, 1000)
}

test "a jump to just past the code faults, whether or not a trace knows its target" {
  source = "add r1, r{each(0, 2)}, {each(-1, 2)}\njr r1"
  expect_agreement(assembler.assemble(source).program, 100)
}

test "a short branch may end at a halt" {
  source = "{each("beq", "bne")} r1, 0, skip\nadd r2, r2, 1\nskip: halt r2"
  expect_agreement(assembler.assemble(source).program, 100)
}

test "a tally starts at 0, though its slot held a constant before the slots ran out" {
  set_time_limit(120s)
  var source = "top:\n"
  for i in 0..40_000 {
    source.add("beq r2, {i}, skip{i}\nadd r1, r1, {-i}\nskip{i}:\n")
  }

  expect_agreement(assembler.assemble("{source}jump top").program, 10_000)
}

// A large memory, and enough work before an access that its word is fetched ahead.
fn fetching(first: Str, last: Str) -> Program {
  work = "add r7, r7, 12345\nxor r8, r8, r7\nmul r8, r8, r7\n".repeat(6)
  assembler.assemble(".memory 270000\ntop: {first}\n{work}{last}\njump top").program
}

test "fetching ahead doesn't move a fault before an earlier one" {
  program = fetching("load r3, r1, -1", "div r2, r9, r1\nand r2, r2, 0x1ffff\nstore r7, r2, 0")
  expect_agreement(program, 2000)
}

test "fetching ahead doesn't use part of an address before it's known" {
  program = fetching("add r9, r9, 777", "and r2, r9, 0x1ffff\nxor r6, r2, 5\nstore r9, r2, r6")
  expect_agreement(program, 2000)
}

test "fetching words ahead changes nothing" {
  address = each(
    "shr r2, r7, 47",
    "and r2, r7, 0x1ffff",
    "xor r2, r7, r3\nshr r2, r2, 9\nand r2, r2, 0x1ffff",
  )
  work =
    "mul r7, r7, 6364136223846793005\nadd r7, r7, 1\n{address}\nload r3, r2, {each("5", "r6")}\n"
      + "add r4, r4, r3\nstore r7, r2, 0\nand r6, r4, 3\n"

  source = ".memory 140000\ntop:\n{work.repeat(each(1, 30))}bne r7, 0, top\nhalt r0"
  expect_agreement(assembler.assemble(source).program, 2000)
}

test "every op agrees at the edges of its operands" {
  edges = [Int.min_value(), -7, -1, 0, 1, 2, 3, 4, 63, 64, Int.max_value()]
  op = each(Op.all)
  for a in edges {
    for x in edges {
      line = match op.form {
        :compute => "{op.word} r3, r1, r2"
        :branch => "{op.word} r1, {x}, 5"
        :direct => "{op.word} 5"
        :register => "{op.word} r1"
      }

      source = ".memory 4\nset r1, {a}\nset r2, {x}\nset r3, 9\n{line}\nset r4, 1\nhalt r3"
      expect_agreement(assembler.assemble(source).program, 1)
    }
  }
}
