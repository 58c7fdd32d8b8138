import ./assembler

test "lines are listed once, by their last use" {
  program = assembler.assemble("""
    .memory 25
    load r1, r0, 24
    store r1, r0, 0
    load r1, r0, 8
    load r1, r0, 7
    bne r0, 0, 0
    call 7
    halt r0
    ret
    """).program
  var running = Machine.new(program)
  expect record(program, edit running, 7)
    == Warmth { lines: [3, 1, 0], branches: [:conditional(4, false), :indirect(7, 6)] }
  expect running.executed == 7
}

test "only the latest branches are kept" {
  program = assembler.assemble("add r1, r1, 1\nblt r1, 20000, 0\nhalt r0").program
  var running = Machine.new(program)
  branches = record(program, edit running, 40_000).branches
  expect branches.size == branches_kept and branches.last() == :conditional(1, false)
}

test "a warmed core times a loop as if it had been running all along" {
  program = assembler.assemble("""
    .memory 512
    next: load r2, r1, 0
          add r1, r1, r2
          add r1, r1, 8
          and r1, r1, 511
          beq r0, 0, next
          halt r0
    """).program
  design = Design { l1_kib: each(1, 32) }
  var running = Machine.new(program)
  var core = record(program, edit running, 1000).core(design)
  for _ in 0..500 { core.issue(running.step(program)) }

  (before, after) = (timing.measure(program, design, 1000), timing.measure(program, design, 1500))
  expect core.cycle == after.cycles - before.cycles
}
