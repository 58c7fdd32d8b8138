import ./assembler
import ./runner { Runner }

// Takes turns at two blocks, and returns the trail and the fingerprint of its first 8 instructions.
fn alternate(first: Int, extra: Int = 0) -> (Trail, u64) {
  program = assembler.assemble("""
          set r1, {first}
          jump top
    top:  beq r1, 0, zero
          set r1, 0
          jump top
    zero: set r1, 1
          jump top
    """).program
  var plain = Machine.new(program), runner = Runner.new(program), trail = Trail.new()
  plain.registers[9] = extra
  var fast = copy plain
  start = state_hash(plain)
  for _ in 0..8 { trail.follow(plain.step(program)) }
  blocks = runner.run_until(edit fast, 8)
  found = trail.fingerprint(start, plain)
  expect found == fingerprint(start, blocks, fast)
  expect found != fingerprint(start, blocks[1..], fast)
  expect found != fingerprint(start ^ 1, blocks, fast)
  (trail, found)
}

test "the path tells apart two orders of the same blocks" {
  (one, other) = (alternate(0).0, alternate(1).0)
  expect one.sum == other.sum and one.path != other.path
}

test "the fingerprint tells apart two runs that end with different registers" {
  expect alternate(0).1 != alternate(0, extra: 1).1
}

test "a state's hash covers every part of it" {
  states = [
    Machine { memory: [] },
    Machine { memory: [], pc: 1 },
    Machine { memory: [], executed: 1 },
    Machine { memory: [], is_halted: true },
    Machine { memory: [], digest: 1 },
    Machine { memory: [], registers: [1; 16] },
  ]

  expect Set.of(states.map(state => state_hash(state))).size == states.size
}
