// Generated programs, and a plain account of their runs, for several modules' tests.
import ./assembler
import ./code { Op, Program }
import ./machine { Machine }

type SmallRegister = Int where 1 <= it <= 4

pub data Line { op: Op, data: SmallRegister, first: SmallRegister, x: Int, target: u8 }

// Makes a loop of the lines, which can halt, fault or go on forever. Most addresses and jumps are
// masked into range, or few runs would last.
pub fn program_of(lines: [Line]) -> Program {
  var text = ".memory 1100\nset r1, 3\nset r2, -5\nset r3, 1\n"
  for index, line in lines {
    x = if line.x % 3 == 0 { "r{line.x.floor_mod(5)}" } else { "{line.x}" }
    (word, target) = (line.op.word, "at{Int(line.target) % (lines.size + 1)}")
    is_wild = line.target % 16 == 15
    text.add("at{index}: ")
    text.add(match line.op {
      :load | :store if not is_wild =>
        "and r5, r{line.first}, 1023\n{word} r{line.data}, r5, {line.target % 77}\n"
      :jr if not is_wild => "set r5, {target}\njr r5\n"
      :halt if not is_wild => "add r{line.data}, r{line.data}, r15\n"
      else => match line.op.form {
        :compute => "{word} r{line.data}, r{line.first}, {x}\n"
        :branch => "{word} r{line.first}, {x}, {target}\n"
        :direct => "{word} {target}\n"
        :register => "{word} r{line.first}\n"
      }
    })
  }

  text.add("at{lines.size}: add r6, r6, 1\nadd r1, r1, 301\nblt r6, 40, at0\nhalt r1")
  assembler.assemble(text).program
}

// An interval as README.md describes it, worked out one instruction at a time.
pub data PlainInterval { pcs: List<Int> = [], block_runs: Map<Int, Int> = Map() }

pub fn plain_interval(program: Program, edit running: Machine, size: Int) -> PlainInterval {
  var interval = PlainInterval {}, is_new_block = true
  while not running.is_halted and not (is_new_block and interval.pcs.size >= size) {
    interval.pcs.push(running.pc)
    if is_new_block { interval.block_runs.increment(running.pc) }
    op = running.step(program).instruction.op
    is_new_block = op is :beq | :bne | :blt | :bge | :jump | :call | :jr | :halt
  }

  interval
}
