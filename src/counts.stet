// Counts how often each block runs in a stretch.
import ./code { Program }

// How often the block that begins at `pc` ran, and how many instructions it has.
pub data BlockCount { pc: u32, size: u32, runs: Size }

pub fn BlockCount.instructions(self) -> Int { Int(@size) * @runs }

// How many of the blocks' runs end with a branch or a `jr`, which a core has to guess.
pub fn branches_in(program: Program, blocks: [BlockCount]) -> Int {
  blocks.sum(block => {
    op = program.code[block.pc + block.size - 1].op
    if op.form == :branch or op == :jr { block.runs } else { 0 }
  })
}

pub type Counts {
  runs: List<Int>,
  seen: List<u32> = [],  // The blocks that have run, so that a large program's aren't all searched.
}

pub fn Counts.new(code_size: Size) -> Counts { Counts { runs: List.filled(code_size, 0) } }

// `runs` may be negative, to correct an earlier number.
pub inline fn Counts.add(edit self, pc: Size, runs: Int) {
  if @runs[pc] == 0 { @seen.push(u32(pc)) }
  @runs[pc] += runs
}

// Returns the blocks that ran, in order of `pc`, and begins again.
pub fn Counts.take_all(edit self, sizes: [u32]) -> List<BlockCount> {
  @seen.sort()
  var blocks = List<BlockCount>()
  for pc in @seen {
    runs = replace(edit @runs[pc], 0)
    if runs != 0 { blocks.push(BlockCount { pc, size: sizes[pc], runs }) }
  }

  @seen.clear()
  blocks
}
