// Goes forward from a checkpoint, and takes the snapshots of the slices that come after it.
import ./checkpoints { Checkpoint }
import ./code { Program }
import ./image
import ./machine { Fault, Machine }
import ./model { state_of }
import ./profile { Interval }
import ./runner { Runner }
import ./snapshot { Label, Snapshot }
import ./warmth { Recorder }

// A slice to take, and where its warm-up begins.
pub data Wanted { label: Label, interval: Interval, warm_from: Int }

// A slice's warm-up may begin before the slices ahead of it, so several can be under way.
pub type Scout {
  wanted: List<Wanted>,  // In the order that they ran.
  taken: Size = 0,
  running: Machine,
  recorder: Recorder = Recorder.new(),
}

pub fn Scout.new(program: Program, take wanted: List<Wanted>, take from: Checkpoint) -> Scout {
  Scout { wanted, running: from.machine(program.memory_words) }
}

pub fn Scout.is_done(self) -> Bool { @taken == @wanted.size }

pub fn Scout.take_next(edit self, program: Program, edit fast: Runner) -> Snapshot fails Fault {
  // The snapshot is of what the program runs from where the scout stands. That the first pass stood
  // in the same state, and then ran the same, is checked by the fingerprint.
  claim if succeeds {
    result.program == program and result.is_of(state_of(@running))
  }

  // It has the label that was wanted, and starts where that slice's interval does.
  claim if succeeds {
    (old @wanted).get(old @taken) is some(next)
      and result.label == next.label
      and result.start.executed == next.interval.start
  }

  slice = @wanted[@taken]
  @taken += 1
  if @running.executed < slice.warm_from { _ = fast.run_until(edit @running, slice.warm_from) }
  while @wanted.get(@recorder.begun)?.warm_from is some(from) and from <= slice.interval.start {
    @recorder.run_until(program, edit @running, from)
    @recorder.begin()
  }

  @recorder.run_until(program, edit @running, slice.interval.start)
  warm = @recorder.finish(program.memory_words)

  plain = image.visit(program, edit @running, slice.label.instructions)
  is_same = plain.fingerprint == slice.interval.fingerprint
    and plain.start.executed == slice.interval.start
    and plain.followed.is_between_blocks

  if not is_same { panic("the two passes ran differently") }
  if @is_done() { @running.check_digest() }
  Snapshot {
    label: slice.label,
    path: plain.followed.path,
    program,
    start: plain.start,
    warmth: warm,
  }
}
