// Counts how often each block runs in a stretch.

// How often the block that begins at `pc` ran, and how many instructions it has.
pub data BlockCount { pc: u32, size: u32, runs: Size }

pub fn BlockCount.instructions(self) -> Int { Int(@size) * @runs }

// Whether each block that ran is listed once, in order and with its own size, and no other is.
pub spec fn is_tidy(blocks: [BlockCount], sizes: [u32]) -> Bool {
  (every block in blocks { block.runs > 0 and sizes.get(block.pc) == block.size })
    and blocks.strictly_sorted((a, b) => a.pc < b.pc)
}

// Whether every block that ran in one ran as often in the other, however they're listed.
pub spec fn are_same(one: [BlockCount], other: [BlockCount]) -> Bool {
  all_ran_in(one, other) and all_ran_in(other, one)
}

spec fn all_ran_in(one: [BlockCount], other: [BlockCount]) -> Bool {
  every block in one {
    block.runs == 0 or other.any(each => each.pc == block.pc and each.runs == block.runs)
  }
}

// The same counts always give the same list.
pub proof fn one_tidy_list(one: [BlockCount], other: [BlockCount], sizes: [u32]) {
  require is_tidy(one, sizes), is_tidy(other, sizes), are_same(one, other)
  claim one == other
}

pub type Counts {
  runs: List<Int>,
  seen: List<u32> = [],  // The blocks that have run, so that a large program's aren't all searched.
  is_seen: List<Bool>,
}
  claim @is_seen.size == @runs.size and every pc, runs in @runs {
    if @is_seen[pc] { @seen.any(each => each == pc) } else { runs == 0 }
  }
  // The list is never longer than the code, however long the stretch.
  claim @seen.size <= @runs.size and @seen.size <= @is_seen.count(is_seen => is_seen)

pub fn Counts.new(code_size: Size) -> Counts {
  Counts { runs: List.filled(code_size, 0), is_seen: List.filled(code_size, false) }
}

// `runs` may be 0, or negative to correct an earlier number.
pub inline fn Counts.add(edit self, pc: Size, runs: Int) {
  claim @runs == (old @runs).with_item_at(pc, (old @runs)[pc] + runs)

  if not replace(edit @is_seen[pc], true) { @seen.push(u32(pc)) }
  @runs[pc] += runs
}

// Returns the blocks that ran, in order of `pc`, and begins again.
pub fn Counts.take_all(edit self, sizes: [u32]) -> List<BlockCount> {
  claim is_tidy(result, sizes)

  // The list has all of the counts, and none is left over for the next stretch.
  claim every block in result { (old @runs).get(block.pc) == block.runs }
  claim every pc, runs in old @runs { runs == 0 or result.any(block => block.pc == pc) }
  claim every runs in @runs { runs == 0 }

  @seen.sort()
  var blocks = List<BlockCount>()
  for done, pc in @seen {
    invariant every block in blocks {
      (old @runs).get(block.pc) == block.runs
        and @runs.get(block.pc) == 0
        and done > 0
        and block.pc <= @seen[done - 1]
    }

    invariant every at, runs in @runs {
      runs == (old @runs)[at] or blocks.any(block => block.pc == at)
    }

    @is_seen[pc] = false
    runs = replace(edit @runs[pc], 0)
    if runs != 0 { blocks.push(BlockCount { pc, size: sizes[pc], runs }) }
  }

  @seen.clear()
  blocks
}
