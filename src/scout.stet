// Goes forward from a checkpoint, and takes the snapshots of the slices that come after it.
import ./branch_log { BranchLog }
import ./checkpoints { Checkpoint }
import ./code { Program }
import ./image
import ./machine { Fault, Machine }
import ./model { state_of }
import ./profile { Interval }
import ./runner { Runner }
import ./snapshot { Label, Snapshot }
import ./warmth { Piece, Warmth }

// A slice to take, and where its warm-up begins.
pub data Wanted { label: Label, interval: Interval, warm_from: Int }

// A slice's warm-up may begin before the slice ahead of it. So the run is recorded in pieces, which
// end wherever a warm-up or a slice begins.
pub type Scout {
  wanted: List<Wanted>,  // In the order that they ran.
  taken: Size = 0,
  begun: Size = 0,  // How many of their warm-ups have begun.
  running: Machine,
  reached: Int,  // The last goal, which the machine may be past by part of a block.
  pieces: List<Piece> = [],
  branches: BranchLog = BranchLog.new(),
}

pub fn Scout.new(program: Program, take wanted: List<Wanted>, take from: Checkpoint) -> Scout {
  reached = from.executed
  Scout { wanted, running: from.machine(program.memory_words), reached }
}

pub fn Scout.is_done(self) -> Bool { @taken == @wanted.size }

pub fn Scout.take_next(edit self, program: Program, edit fast: Runner) -> Snapshot fails Fault {
  // The snapshot is of what the program runs from where the scout stands. That the first pass stood
  // in the same state, and then ran the same, is checked by the fingerprint.
  claim if succeeds {
    result.program == program and result.is_of(state_of(@running))
  }

  // It has the label that was wanted, and starts where that slice's interval does.
  claim if succeeds {
    (old @wanted).get(old @taken) is some(next)
      and result.label == next.label
      and result.start.executed == next.interval.start
  }

  slice = @wanted[@taken]
  @taken += 1
  @pieces.retain(piece => piece.from >= slice.warm_from)
  if @reached < slice.warm_from {
    _ = fast.run_until(edit @running, slice.warm_from)
    @reached = slice.warm_from
  }

  while @begun < @wanted.size and @wanted[@begun].warm_from <= slice.interval.start {
    @record_until(program, @wanted[@begun].warm_from)
    @branches.begin()
    @begun += 1
  }

  @record_until(program, slice.interval.start)
  warm = Warmth { lines: warmth.joined(@pieces, program.memory_words), learned: @branches.finish() }

  plain = image.visit(program, edit @running, slice.label.instructions)
  is_same = plain.fingerprint == slice.interval.fingerprint
    and plain.start.executed == slice.interval.start
    and plain.followed.is_between_blocks

  if not is_same { panic("the two passes ran differently") }
  if @is_done() { @running.check_digest() }
  Snapshot {
    label: slice.label,
    path: plain.followed.path,
    program,
    start: plain.start,
    warmth: warm,
  }
}

fn Scout.record_until(edit self, program: Program, goal: Int) fails Fault {
  if goal <= @reached { return }
  lines = warmth.record(program, edit @running, goal, edit @branches)
  @pieces.push(Piece { from: @reached, lines })
  @reached = goal
}
