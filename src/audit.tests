import ./assembler
import ./helpers { application_of, expect_panic, plain_interval }

test "spot checks change neither the run nor its counts" (seed: u64, size: u16) {
  program = application_of(seed)
  var plain = Machine.new(program), running = Machine.new(program)
  expected = plain_interval(program, edit plain, size % 20_000 + 1) catch _ { return }

  var checks = SpotChecks.new(each(1, default_spot_size)), fast = Runner.new(program)
  blocks = checks.run_until(program, edit fast, edit running, size % 20_000 + 1)
  expect running == plain and checks.checked > 0
  expect Map.of(blocks, block => (Int(block.pc), Int(block.runs))) == expected.block_runs
}

// The second loop begins after 40,000 instructions, and nothing uses what it stores.
const two_loops = """
  .memory 2
  first:  add r1, r1, 1
          blt r1, 20000, first
  second: store r1, r0, 0
          beq r1, 0, next
          jump second
  next:   jump second
  """

// A runner that's given another program stands in for one with a bug.
fn run_checked(runner_source: Str) -> SpotChecks {
  program = assembler.assemble(two_loops).program
  var fast = Runner.new(assembler.assemble(runner_source).program)
  var running = Machine.new(program), checks = SpotChecks.new()
  while running.executed < 200_000 {
    _ = checks.run_until(program, edit fast, edit running, running.executed + 60)
  }

  checks
}

test "spot checks keep to their share of the run" { expect run_checked(two_loops).checked == 420 }

test "spot checks keep to their share of a long interval" {
  program = assembler.assemble("{"add r1, r1, 1\n".repeat(63)}jump 0").program
  var fast = Runner.new(program), running = Machine.new(program), checks = SpotChecks.new()
  _ = checks.run_until(program, edit fast, edit running, 100_000_000)
  expect checks.checked == 12 * 16_384
}

test "spot checks notice a wrong store or a miscount that begins late in the run" {
  (right, wrong) = each(("r1, r0, 0", "r1, r0, 1"), ("store r1", "store r2"), ("beq", "bne"))
  source = two_loops.replace(right, wrong)
  expect_panic("ran differently", () => { _ = run_checked(source) })
}

// Checks of 8 to 10 instructions have to come at least once in 5,120.
test "no mistake of 6,000 instructions falls between spot checks" (start: u16, interval: u16) {
  source = """
    .memory 1
    before: add r1, r1, 1
            blt r1, {start % 5000}, before
    during: add r2, r2, 1
            store r2, r0, 0
            blt r2, 2000, during
            halt r0
    """

  expect_panic("ran differently", () => {
    program = assembler.assemble(source).program
    var fast = Runner.new(assembler.assemble(source.replace("store r2", "store r0")).program)
    var running = Machine.new(program), checks = SpotChecks.new(spot_size: 8)
    while not running.is_halted {
      _ = checks.run_until(program, edit fast, edit running, running.executed + interval + 1)
    }
  })
}

test "the full check accepts a run that's right" (seed: u64, size: u16) {
  program = application_of(seed)
  recorded = profile.record(program, size % 3000 + 1, 20_000) catch _ { return }
  check_all(program, recorded)
  expect recorded.instructions >= 20_000
}

test "the full check notices one wrong store, though a later interval overwrites that" {
  right = assembler.assemble("set r2, 1\nstore r0, r0, 0\n{two_loops}").program
  wrong = assembler.assemble("set r2, 1\nstore r2, r0, 0\n{two_loops}").program
  recorded = profile.record(wrong, 1000, 50_000)
  expect_panic("ran differently", () => check_all(right, recorded))
}

test "the full check notices two stores that went to the wrong words" {
  right = assembler.assemble(".memory 4\nset r1, 1\nstore r1, r0, 0\nstore r1, r0, 1\nhalt r0")
  wrong = assembler.assemble(".memory 4\nset r1, 1\nstore r1, r0, 2\nstore r1, r0, 3\nhalt r0")
  recorded = profile.record(wrong.program, 1000, none)
  expect_panic("ran differently", () => check_all(right.program, recorded))
}

type Slip = fingerprint | longer | total | answer | no_answer | lost_interval

test "the full check notices a slip in any part of the record" {
  program = assembler.assemble("add r1, r1, 1\nblt r1, 50, 0\nhalt r1").program
  var recorded = profile.record(program, 10, none)
  match each(Slip.all) {
    :fingerprint => recorded.intervals[each(0, 4, 10)].fingerprint ^= 1
    :longer => recorded.intervals[each(4, 10)].instructions += 2
    :total => recorded.instructions += 1
    :answer => recorded.answer = 51
    :no_answer => recorded.answer = none
    :lost_interval => recorded.intervals.truncate(10)
  }

  expect_panic("ran differently", () => check_all(program, recorded))
}
