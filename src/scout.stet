// Goes forward from a checkpoint, and takes the snapshots of the slices that come after it.
import ./checkpoints { Checkpoint }
import ./code { Program }
import ./counts
import ./image
import ./machine { Fault, Machine }
import ./model { state_of }
import ./profile { Interval }
import ./runner { Runner }
import ./snapshot { Label, Snapshot }
import ./warmth { Piece }

// A slice to take, and where its warm-up begins.
pub data Wanted { label: Label, interval: Interval, warm_from: Int }

// A slice's warm-up may begin before the slice ahead of it. So the run is recorded in pieces, which
// end wherever a warm-up or a slice begins.
pub type Scout {
  wanted: List<Wanted>,  // In the order that they ran.
  taken: Size = 0,
  running: Machine,
  branches: Int,  // How many have run so far.
  reached: Int,   // The last goal, which the machine may be past by part of a block.
  pieces: List<Piece> = [],
  logging: Runner,
}

// `branches` is how many ran before the checkpoint.
pub fn Scout.new(
  program: Program,
  take wanted: List<Wanted>,
  take from: Checkpoint,
  branches: Int,
) -> Scout {
  reached = from.executed
  running = from.machine(program.memory_words)
  Scout { wanted, running, branches, reached, logging: Runner.new(program, is_logging: true) }
}

pub fn Scout.is_done(self) -> Bool { @taken == @wanted.size }

pub fn Scout.take_next(edit self, program: Program, edit fast: Runner) -> Snapshot fails Fault {
  // The snapshot is of what the program runs from where the scout stands. That the first pass stood
  // in the same state, and then ran the same, is checked by the fingerprint.
  claim if succeeds {
    result.program == program and result.is_of(state_of(@running))
  }

  // It has the label that was wanted, and starts where that slice's interval does.
  claim if succeeds {
    (old @wanted).get(old @taken) is some(next)
      and result.label == next.label
      and result.start.executed == next.interval.start
  }

  slice = @wanted[@taken]
  @taken += 1
  @pieces.retain(piece => piece.from >= slice.warm_from)
  if @reached < slice.warm_from {
    @branches += counts.branches_in(program, fast.run_until(edit @running, slice.warm_from))
    @reached = slice.warm_from
  }

  for later in @taken..@wanted.size {
    if @wanted[later].warm_from >= slice.interval.start { break }
    @record_until(program, @wanted[later].warm_from, slice.interval)
  }

  @record_until(program, slice.interval.start, slice.interval)
  warm = warmth.joined(@pieces, program.memory_words)

  plain = image.visit(program, edit @running, slice.label.instructions)
  is_same = plain.fingerprint == slice.interval.fingerprint
    and plain.start.executed == slice.interval.start
    and plain.followed.is_between_blocks

  if not is_same { panic("the two passes ran differently") }
  if @is_done() { @running.check_digest() }
  Snapshot {
    label: slice.label,
    path: plain.followed.path,
    program,
    start: plain.start,
    warmth: warm,
  }
}

fn Scout.record_until(edit self, program: Program, goal: Int, next: Interval) fails Fault {
  if goal <= @reached { return }
  var left = next.branches_before - @branches
  recorded = warmth.record(program, edit @logging, edit @running, goal, edit left)
  @pieces.push(Piece { from: @reached, warmth: recorded })
  (@reached, @branches) = (goal, next.branches_before - left)
}
