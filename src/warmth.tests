import ./assembler
import ./helpers { application_of, plain_warmth }

fn record_all(program: Program, edit running: Machine, goal: Int) -> Warmth {
  var recorder = Recorder.new()
  recorder.begin()
  recorder.run_until(program, edit running, goal)
  recorder.finish(program.memory_words)
}

test "the record is of what the plain machine runs" (seed: u64, goal: u16, is_large: Bool) {
  program = application_of(seed, if is_large { 70_000 } else { 1100 })
  var plain = Machine.new(program), fast = Machine.new(program)
  expected = plain_warmth(program, edit plain, goal % 8000) catch _ { return }

  expect expected.matches(record_all(program, edit fast, goal % 8000)) and fast == plain
}

test "lines are listed once, by their last use" {
  program = assembler.assemble("""
    .memory 25
    load r1, r0, 24
    store r1, r0, 0
    load r1, r0, 8
    load r1, r0, 7
    bne r0, 0, 0
    call 7
    halt r0
    ret
    """).program
  var running = Machine.new(program)
  expect record_all(program, edit running, 7)
    == Warmth { lines: [3, 1, 0], learned: learned_from([:conditional(4, false), :indirect(7, 6)]) }
  expect running.executed == 7
}

test "each of several warm-ups is the record of its own stretch" {
  program = assembler.assemble("""
    .memory 64
    top: mul r2, r1, r1
         and r2, r2, 63
         load r3, r2, 0
         add r1, r1, 1
         bne r2, 4, top
         jump top
    """).program
  var running = Machine.new(program), recorder = Recorder.new(), starts = List<Machine>()
  for goal in [9000, 9010, 60_000, 100_000, 100_490, 100_500] {
    starts.push(running)
    recorder.begin()
    recorder.run_until(program, edit running, goal)
  }

  for edit plain in starts {
    expect plain_warmth(program, edit plain, 100_500).matches(recorder.finish(64))
  }
}

test "a warmed core times a loop as if it had been running all along" {
  program = assembler.assemble("""
    .memory 512
    next: load r2, r1, 0
          add r1, r1, r2
          add r1, r1, 8
          and r1, r1, 511
          beq r0, 0, next
          halt r0
    """).program
  design = Design { l1_kib: each(1, 32) }
  var running = Machine.new(program)
  var core = record_all(program, edit running, 1000).core(design)
  for _ in 0..500 { _ = core.issue(running.step(program)) }

  (before, after) = (timing.measure(program, design, 1000), timing.measure(program, design, 1500))
  expect core.cycle == after.cycles - before.cycles
}

test "a long warm-up keeps each line only a few times" {
  program =
    assembler.assemble(".memory 16\n{"load r1, r0, 0\nload r1, r0, 8\n".repeat(9)}jump 0").program
  var running = Machine.new(program), recorder = Recorder.new()
  recorder.begin()
  recorder.run_until(program, edit running, 300_000)
  expect recorder.used.size < 140_000 and recorder.finish(16).lines == [0, 1]
}
