import ./assembler
import ./runner { Runner }

// Takes turns at two blocks, and returns the trail and the fingerprint of its first 8 instructions.
fn alternate(first: Int, extra: Int = 0) -> (Trail, u64) {
  program = assembler.assemble("""
          set r1, {first}
          jump top
    top:  beq r1, 0, zero
          set r1, 0
          jump top
    zero: set r1, 1
          jump top
    """).program
  var plain = Machine.new(program), runner = Runner.new(program), trail = Trail.new()
  plain.registers[9] = extra
  var fast = copy plain
  for _ in 0..8 { trail.follow(plain.step(program)) }
  blocks = runner.run_until(edit fast, 8)
  expect trail.fingerprint(plain) == fingerprint(blocks, fast)
  expect trail.fingerprint(plain) != fingerprint(blocks[1..], fast)
  (trail, trail.fingerprint(plain))
}

test "the path tells apart two orders of the same blocks" {
  (one, other) = (alternate(0).0, alternate(1).0)
  expect one.sum == other.sum and one.path != other.path
}

test "the fingerprint tells apart two runs that end with different registers" {
  expect alternate(0).1 != alternate(0, extra: 1).1
}
