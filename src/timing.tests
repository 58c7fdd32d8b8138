import ./assembler

fn cycles(source: Str, design: Design = Design {}) -> Int {
  measure(assembler.assemble(".memory 4096\n{source}").program, design, none).cycles
}

test "an instruction waits only for the values that it needs" {
  expect cycles("set r1, 1\nadd r1, r1, 1\nhalt r1") == 3
  expect cycles("mul r1, r1, 2\nhalt r1") == 1 + 3
  expect cycles("div r1, r1, 2\nadd r2, r0, r1\nhalt r0") == 1 + 20 + 1
  expect cycles("div r1, r1, 2\nstore r1, r0, 0\nhalt r0") == 1 + 20 + 1
  expect cycles("load r1, r0, 0\nhalt r0") == 2
}

test "a load takes as long as the level that has its line" {
  expect cycles("load r1, r0, 0\nhalt r1") == 1 + 120
  expect cycles("load r1, r0, 0\nhalt r1", Design { memory_cycles: 50 }) == 1 + 50
  expect cycles("store r0, r0, 0\nload r1, r0, 7\nhalt r1") == 2 + 3

  // In a cache of 1 KiB, lines that are 16 words apart share a set, and nine overflow it.
  stores = List.filled_by(9, i => "store r0, r0, {16 * i}\n").join("")
  expect cycles("{stores}load r1, r0, 0\nhalt r1", Design { l1_kib: 1 }) == 10 + 14
}

test "a wrong guess costs 12 cycles, and a loop is soon learned" {
  expect cycles("bne r0, 0, 0\nhalt r0") == 2
  expect cycles("beq r0, 0, 2\nhalt r0\nhalt r0") == 2 + 12
  expect cycles("call 2\nhalt r0\nret") == 3 + 12
  short = cycles("add r1, r1, 1\nblt r1, 100, 0\nhalt r0")
  expect cycles("add r1, r1, 1\nblt r1, 200, 0\nhalt r0") == short + 200
}

test "a cache hits if fewer than eight other lines of the set came between" (lines: List<u8>) {
  var cache = Cache.new(1), history = List<u32>()
  for number in lines + lines {
    line = u32(number % 24)
    is_hit = history.find_last_where(earlier => earlier == line) is some(at)
      and Set.of(history[at + 1..].filter(other => other % 2 == line % 2)).size < 8
    expect cache.touch(line) == is_hit
    history.push(line)
  }
}

test "a limit ends the run with the block that reaches it" {
  program = assembler.assemble("set r1, 1\nset r1, 2\njump 0").program
  expect [1, 3, 4].map(limit => measure(program, Design {}, limit).instructions) == [3, 3, 6]
}

// Each step is "load" or "store", and a line. In a cache of 1 KiB, the even lines share a set.
fn cold_loads(warm: [CacheLine], steps: [(Str, Int)], l2_kib: CacheKib = 1) -> Int {
  source = steps.map(((word, line)) => "{word} r1, r0, {line_words * line}\n").join("")
  program = assembler.assemble(".memory 4096\n{source}halt r0").program
  var running = Machine.new(program), core = Core.new(Design { l1_kib: 1, l2_kib })
  core.warm(warm, Learned {})
  var count = 0
  while not running.is_halted { count += Int(core.issue(running.step(program))) }
  count
}

test "a load is cold if it misses both caches, and takes an empty place in the second" {
  expect cold_loads([], [("load", 0), ("load", 0), ("load", 1)]) == 2
  expect cold_loads([0], [("load", 0), ("store", 1), ("load", 1)]) == 0

  // The first takes the set's last place, the second finds it full, and the third is in another.
  expect cold_loads([0, 2, 4, 6, 8, 10, 12], [("load", 14), ("load", 16), ("load", 1)]) == 2

  // Line 0 has left only the first cache. Line 18 finds that one full, but room in the second.
  nine: List<CacheLine> = [0, 2, 4, 6, 8, 10, 12, 14, 16]
  expect cold_loads(nine, [("load", 0)], 2) == 0 and cold_loads(nine, [("load", 18)], 2) == 1
}
