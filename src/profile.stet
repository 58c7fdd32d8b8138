// The first pass, which runs the whole program quickly and cuts the run into intervals.
import ./audit { SpotChecks }
import ./checkpoints { Checkpoints }
import ./code { Program }
import ./counts { BlockCount }
import ./machine { Fault, Machine }
import ./runner { Runner }
import ./signature { Signature }
import ./trail

pub data Interval {
  start: Int,  // How many instructions ran before it.
  instructions: Int,
  fingerprint: u64,
  busiest_block: u32,
  signature: Signature,
  blocks: ProofOnly<List<BlockCount>> = proof_only([]),
}

pub data Profile {
  intervals: List<Interval>,
  instructions: Int,
  answer: Int?,  // What the program halted with, or none if it reached the limit first.
  checkpoints: Checkpoints,
  runner: Runner,
}

// An interval ends with the first block that brings it to `interval_size`, and the run with the
// first that brings it to `limit`.
pub fn record(program: Program, interval_size: Size, limit: Size?) -> Profile fails Fault {
  require interval_size > 0, limit != 0

  // The intervals cover the run, with no gap and no overlap.
  claim if succeeds {
    result.intervals.sum(interval => interval.instructions) == result.instructions
      and follow_on(result.intervals, result.instructions)
  }

  // Intervals with identical block counts have the same signature.
  claim if succeeds {
    every one in result.intervals {
      every other in result.intervals {
        if counts.are_same(one.blocks, other.blocks) { identical(one.signature, other.signature) }
      }
    }
  }

  var running = Machine.new(program)
  var fast = Runner.new(program, interval_size), checks = SpotChecks.new()
  var intervals = List<Interval>()
  var kept = Checkpoints.new(program.memory_words)
  end = limit else Int.max_value()
  spec sizes = fast.block_sizes()
  while not running.is_halted and running.executed < end {
    invariant intervals.sum(interval => interval.instructions) == running.executed
    invariant follow_on(intervals, running.executed)
    invariant fast.block_sizes() == sizes
    invariant every each in intervals {
      counts.is_tidy(each.blocks, sizes) and identical(each.signature, signature.of(each.blocks))
    }

    kept.offer(running)
    (start, start_hash) = (running.executed, trail.state_hash(running))
    blocks = checks.run_until(program, edit fast, edit running, min(start + interval_size, end))
    intervals.push(summarize(blocks, start, start_hash, running))
  }

  prove every one in intervals {
    every other in intervals {
      if counts.are_same(one.blocks, other.blocks) { one.blocks == other.blocks }
    }
  } by {
    counts.one_tidy_list(one.blocks, other.blocks, sizes)
  }

  running.check_digest()
  Profile {
    intervals,
    instructions: running.executed,
    answer: running.answer(program),
    checkpoints: kept,
    runner: fast,
  }
}

// Whether each interval ends where the next one starts, and the last at `end`.
spec fn follow_on(intervals: [Interval], end: Int) -> Bool {
  every i, interval in intervals {
    interval.start + interval.instructions == (intervals.get(i + 1)?.start else end)
  }
}

fn summarize(blocks: [BlockCount], start: Int, start_hash: u64, end: Machine) -> Interval {
  // The signature depends on the block counts, and on nothing else.
  claim identical(result.signature, signature.of(blocks)) and result.blocks == blocks

  busiest = blocks.max_by(block => block.instructions()) else panic("no block ran")
  Interval {
    start,
    instructions: end.executed - start,
    fingerprint: trail.fingerprint(start_hash, blocks, end),
    busiest_block: busiest.pc,
    signature: signature.of(blocks),
    blocks: proof_only(blocks),
  }
}
