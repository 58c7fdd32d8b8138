// Generated programs, a plain account of their runs, and made-up records, for several modules'
// tests.
import random { Rng }
import runtime
import sim
import tasks
import ./assembler
import ./code { Op, Program }
import ./estimate { TimedSlice }
import ./machine { Machine }
import ./profile { Interval }
import ./signature
import ./snapshot { Label, Positive, Run, Sampling }
import ./timing { Predictor }
import ./warmth { Warmth }

type SmallRegister = Int where 1 <= it <= 4

// A line of a generated program.
pub data SourceLine { op: Op, data: SmallRegister, first: SmallRegister, x: Int, target: u8 }

// Makes a loop of the lines, which can halt, fault or go on forever. Most addresses and jumps are
// masked into range, or few runs would last.
pub fn program_of(lines: [SourceLine]) -> Program {
  var text = ".memory 1100\nset r1, 3\nset r2, -5\nset r3, 1\n"
  for index, line in lines {
    x = if line.x % 3 == 0 { "r{line.x.floor_mod(5)}" } else { "{line.x}" }
    (word, target) = (line.op.word, "at{Int(line.target) % (lines.size + 1)}")
    is_wild = line.target % 16 == 15
    text.add("at{index}: ")
    text.add(match line.op {
      :load | :store if not is_wild =>
        "and r5, r{line.first}, 1023\n{word} r{line.data}, r5, {line.target % 77}\n"
      :jr if not is_wild => "set r5, {target}\njr r5\n"
      :halt if not is_wild => "add r{line.data}, r{line.data}, r15\n"
      else => match line.op.form {
        :compute => "{word} r{line.data}, r{line.first}, {x}\n"
        :branch => "{word} r{line.first}, {x}, {target}\n"
        :direct => "{word} {target}\n"
        :register => "{word} r{line.first}\n"
      }
    })
  }

  text.add("at{lines.size}: add r6, r6, 1\nadd r1, r1, 301\nblt r6, 40, at0\nhalt r1")
  assembler.assemble(text).program
}

// Makes a program more like a real one, with routines, counted loops and short forward branches.
// It never halts, and seldom faults. r1 to r4 hold data, r7 is random, and r8 counts a loop.
pub fn application_of(seed: u64, memory_words: Int = 1100) -> Program {
  var rng = random.new(seed), text = ".memory {memory_words}\nset r7, {Int.wrap(seed)}\ntop:\n"
  routines = 1 + rng.below(3)
  for _ in 0..4 { text.add("call routine{rng.below(routines)}\n") }
  text.add("jump top\n")
  for number in 0..routines {
    name = "routine{number}"
    is_loop = rng.below(3) > 0
    (first, stride) = one_of([(10, 1), (3, 2), (700, -1), (900, -3), (0, 1)], edit rng)
    text.add("{name}: set r8, {first}\n{name}_again:\n")

    count = 1 + rng.below(one_of([2, 5, 12], edit rng))
    for at in 0..count {
      target = "{name}_{min(at + 1 + rng.below(4), count)}"
      text.add("{name}_{at}: {any_statement(target, memory_words, edit rng)}\n")
    }

    text.add("{name}_{count}: add r8, r8, {stride}\n")
    if is_loop {
      end = first + stride * one_of([1, 3, 40, 290], edit rng)
      branch = one_of(["bne", if stride > 0 { "blt" } else { "bge" }], edit rng)
      text.add("{branch} r8, {end}, {name}_again\n")
    }

    text.add("ret\n")
  }

  assembler.assemble(text).program
}

fn one_of<T: Copy>(choices: [T], edit rng: Rng) -> T { choices[rng.below(choices.size)] }

// `target` is a label further on.
fn any_statement(target: Str, memory_words: Int, edit rng: Rng) -> Text {
  data = "r{1 + rng.below(4)}"
  a = one_of([data[..], data, data, "r0", "r1", "r2", "r3", "r4", "r7", "r8"], edit rng)
  x = one_of(
    ["0", "1", "-1", "3", "7", "65", "0x8000000000000000", "r1", "r2", "r7", "r8"],
    edit rng,
  )
  arithmetic = one_of(["add", "sub", "mul", "and", "or", "xor", "shl", "shr"], edit rng)
  access = one_of(["load", "store"], edit rng)
  division = one_of(["div", "rem"], edit rng)
  branch = one_of(["beq", "bne", "blt", "bge"], edit rng)
  mask = one_of([1023, memory_words - 71], edit rng)
  match rng.below(100) {
    0..=34 => "{arithmetic} {data}, {a}, {x}"
    35..=39 => "set {data}, {x}"
    40..=49 => "mul r7, r7, 6364136223846793005\nadd r7, r7, 1442695040888963407"
    50..=57 => "shr r5, {a}, {rng.below(60)}\nand r5, r5, {mask}\n{access} {data}, r5, 70"
    58..=69 => "{access} {data}, r8, {rng.below(4)}"
    70..=72 => "and {data}, {data}, 511\nload {data}, {data}, 1"
    73..=77 => "or r5, {a}, 1\n{division} {data}, {data}, r5"
    78..=85 => "shr r5, r7, {rng.below(60)}\nand r5, r5, 1\n{branch} r5, {rng.below(2)}, {target}"
    86..=93 => "{branch} {a}, {x}, {target}"
    94..=96 => "jump {target}"
    97 => "{division} {data}, {a}, {x}"
    98 => "{access} {data}, {a}, {x}"
    else => "beq r8, {rng.below(100)}, top"
  }
}

// Makes one short loop over 64 words, which is begun again and again. Most can run in batches, and
// their loads and stores often meet. r1 to r3 hold data, and r7 and r8 step through the memory.
pub fn tight_loop_of(seed: u64) -> Program {
  var rng = random.new(seed)
  var text = """
    .memory 64
    fill: mul r1, r9, {2 * rng.below(16) + 1}
          add r1, r1, 5
          and r1, r1, 31
          store r1, r9, 0
          add r9, r9, 1
          blt r9, 64, fill
    top:  set r9, {2 + rng.below(9)}
          set r7, {22 + rng.below(18)}
          set r8, {22 + rng.below(18)}
          and r1, r1, 31
          add r6, r6, 1
          and r6, r6, 7
          add r9, r9, r10  ; A trace can't tell that this is 0, and so doesn't unroll the loop.
    again:

    """

  count = 1 + rng.below(5)
  for at in 0..count {
    text.add("at{at}: {tight_statement("at{min(at + 2 + rng.below(2), count)}", edit rng)}\n")
  }

  text.add("at{count}:\n")
  for name in ["r7", "r8"] {
    text.add("add {name}, {name}, {one_of([1, 1, -1, -1, 2, -2], edit rng)}\n")
  }

  ending = one_of(["bne r9, 0", "bge r9, 1", "and r5, r9, 3\nbne r5, 0"], edit rng)
  assembler.assemble("{text}sub r9, r9, 1\n{ending}, again\njump top").program
}

fn tight_statement(target: Str, edit rng: Rng) -> Text {
  data = "r{1 + rng.below(3)}"
  (a, b) = ("r{one_of([1, 2, 3, 6, 9], edit rng)}", "r{1 + rng.below(3)}")
  x = one_of([a[..], b, "r9", "1", "3"], edit rng)
  arithmetic = one_of(["add", "sub", "mul", "and", "or", "xor", "shl", "shr"], edit rng)
  access = one_of(["load {data}", "store {a}"], edit rng)
  match rng.below(20) {
    0..=2 => "{arithmetic} {data}, {data}, {x}"
    3 => "{arithmetic} {data}, {a}, {data}"
    4 => "mul {data}, {data}, {x}\nadd {data}, {data}, {a}"
    5 => "set {data}, {a}"
    6 => "set r5, {data}\nset {data}, {b}\nset {b}, r5"
    7..=11 => "{access}, r{7 + rng.below(2)}, {rng.below(4)}"
    12 | 13 => "mul r5, {a}, 11\nand r5, r5, 31\n{access}, r5, {rng.below(32)}"
    14 => "{access}, r6, {20 + rng.below(20)}"
    15 => "load r1, r1, {one_of(["0", "3", "r6", "r9"], edit rng)}"
    16 => "{access}, r4, 0\nadd r4, r{7 + rng.below(2)}, 1"
    else => "and r5, {a}, 1\n{one_of(["beq", "bne"], edit rng)} r5, 0, {target}"
  }
}

// An interval as README.md describes it, worked out one instruction at a time.
pub data PlainInterval { pcs: List<Int> = [], block_runs: Map<Int, Int> = Map() }

pub fn plain_interval(program: Program, edit running: Machine, size: Int) -> PlainInterval {
  var interval = PlainInterval {}, is_new_block = true
  while not running.is_halted and not (is_new_block and interval.pcs.size >= size) {
    interval.pcs.push(running.pc)
    if is_new_block { interval.block_runs.increment(running.pc) }
    op = running.step(program).instruction.op
    is_new_block = op is :beq | :bne | :blt | :bge | :jump | :call | :jr | :halt
  }

  interval
}

// The lines that are used until the end of the block that reaches `goal`, and a fresh predictor
// that has seen those branches, worked out one instruction at a time.
pub data PlainWarmth { lines: List<timing.CacheLine>, predictor: Predictor }

pub fn plain_warmth(program: Program, edit running: Machine, goal: Int) -> PlainWarmth {
  var last_used = Map<timing.CacheLine, Int>(), predictor = Predictor {}, is_new_block = true
  while running.executed < goal or not is_new_block {
    step = running.step(program)
    is_new_block = step.instruction.op.ends_block()
    if step.address is some(address) { last_used[timing.line_of(address)] = running.executed }
    if timing.branch_of(step) is some(branch) { _ = predictor.learn(branch) }
  }

  PlainWarmth { lines: last_used.keys().sorted_by(line => last_used[line]), predictor }
}

pub fn PlainWarmth.matches(self, recorded: Warmth) -> Bool {
  recorded.lines == @lines and recorded.learned.predictor() == @predictor
}

// The program panics when it catches a mistake of its own.
pub fn expect_panic<E: Copy>(message: Str, f: concurrent fn() fails E) {
  sim.allow_panics(1)
  tasks.isolated(f) catch tasks.StopReport(_) {
    expect runtime.last_stop() is some(stop) and stop.message.contains(message)
    return
  }

  panic("the mistake wasn't noticed")
}

// An interval of which nothing is known but its length.
pub fn blank_interval(instructions: Int) -> Interval {
  Interval { start: 0, instructions, fingerprint: 0, busiest_block: 0, signature: signature.origin }
}

// The label of the only slice of a run, which has one phase and `weight` instructions.
pub fn only_label(interval: Size, instructions: Positive, weight: Positive) -> Label {
  run = Run { id: 9, instructions: weight, phase_count: 1 }
  Label { run, phase: 0, interval, instructions, weight }
}

// Each phase has its number of intervals, and each of its slices' cycles for 10 instructions.
// Every slice weighs 1,000.
pub fn set_of(per_phase: Int, phases: [(Int, List<Int>)]) -> List<TimedSlice> {
  run = Run {
    id: 1,
    instructions: 1000 * phases.sum(phase => phase.1.size),
    phase_count: phases.size,
    sampling: Sampling {
      per_phase,
      interval_counts: phases.map(phase => Positive(phase.0)),
      warmup: 0,
    },
  }

  var slices = List<TimedSlice>()
  for phase, (_, all_cycles) in phases {
    for group, cycles in all_cycles {
      label = Label { run, phase, group, interval: slices.size, instructions: 10, weight: 1000 }
      slices.push(TimedSlice { label, start: 10 * slices.size, cycles })
    }
  }

  slices
}
