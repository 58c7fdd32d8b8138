import sim
import ./assembler
import ./phases
import ./snapshot { Sampling }
import ./machine { Machine }
import ./helpers { SourceLine, application_of, plain_interval, plain_warmth, program_of }

fn slices_of(
  recorded: Profile,
  max_phases: Int,
  tolerance: F64,
  per_phase: Int,
  warmup: Size,
) -> Slicing {
  found = phases.find(recorded.intervals, max_phases, tolerance)
  slicing.choose(recorded.intervals, found, per_phase, warmup)
}

test "each snapshot replays its interval of a plain run" (
  lines: List<SourceLine>,
  size: u8,
  warmup: u8,
  extra: u8,
) {
  program = program_of(lines)
  interval_size = Int(size % 32) + 1
  var recorded = profile.record(program, interval_size, 500) catch _ { return }
  chosen = slices_of(recorded, 4, 0.0, 1 + extra % 4, warmup)

  var plain = Machine.new(program), expected = List<(Machine, List<Int>)>()
  while not plain.is_halted and plain.executed < 500 {
    start = copy plain
    pcs = plain_interval(program, edit plain, min(interval_size, 500 - plain.executed)).pcs
    expected.push((start, pcs))
  }

  var weights = List.filled(chosen.slices.size, 0)
  each_snapshot(
    program,
    edit recorded,
    chosen,
    taken => taken.encode(),
    file => {
      saved = snapshot.decode(file)
      var pcs = List<Int>()
      saved.replay(step => pcs.push(step.pc))
      (start, expected_pcs) = expected[saved.label.interval]
      (restored, finder) = (saved.start.machine(), saved.start.word_finder())
      expect pcs == expected_pcs
        and Machine { ..restored, memory: start.memory, digest: start.digest } == start
      for address, word in start.memory {
        if finder.find(address) is some(place) { expect restored.memory[place] == word }
      }

      at = chosen.of_interval[saved.label.interval]
      slice = chosen.slices[at]
      expect (saved.label.phase, saved.label.group, saved.label.interval)
        == (slice.phase, slice.group, slice.interval)
      weights[at] += saved.label.weight
    },
  )

  expect weights == chosen.slices.map(slice => slice.weight) and weights.sum() == plain.executed
}

type Slip =
  | lost
  | repeated
  | swapped
  | weight
  | interval
  | start
  | length
  | total
  | phase_count
  | group
  | sampling

test "a full set is accepted, and none with a slip in it" {
  program = application_of(1)
  var recorded = profile.record(program, 20, 2000)
  chosen = slices_of(recorded, 3, 0.0, 1, warmup: 0)
  var slices = snapshots_of(program, edit recorded, chosen).map(taken => {
    TimedSlice { label: taken.label, start: taken.start.executed, cycles: 0 }
  })

  expect slices.size == 3 and is_full_set(slices, recorded, chosen)
  match each(Slip.all) {
    :lost => slices.truncate(2)
    :repeated => slices.push(slices[2])
    :swapped => slices.swap(0, 1)
    :weight => slices[1].label.weight += 1
    :interval => slices[1].label.interval += 1
    :start => slices[1].start += 1
    :length => slices[1].label.instructions += 1
    :total => slices[1].label.run.instructions += 1
    :phase_count => slices[1].label.run = Run {
      ..slices[1].label.run,
      phase_count: 4,
      sampling: Sampling {
        ..chosen.sampling,
        interval_counts: chosen.sampling.interval_counts + [1],
      },
    }
    :group => slices[1].label.group += 1
    :sampling => slices[1].label.run.sampling = none
  }

  expect not is_full_set(slices, recorded, chosen)
}

test "checkpoints change no snapshot" {
  program = assembler.assemble("""
    .memory 2
    up:   add r1, r1, 1
          store r1, r0, 1
          blt r1, 1000, up
    down: sub r1, r1, 1
          load r2, r0, 1
          bne r1, 0, down
          halt r2
    """).program
  var recorded = profile.record(program, 50, none), kept = copy recorded.checkpoints
  expect kept.take_all().size > 2

  // The first time uses up the checkpoints.
  chosen = slices_of(recorded, 4, 0.1, each(1, 5), warmup: each(0, 100, 4000))
  quick = snapshots_of(program, edit recorded, chosen)
  expect quick.size >= 2 and quick == snapshots_of(program, edit recorded, chosen)
}

fn expect_plain_warmth(
  program: Program,
  interval_size: Size,
  limit: Size,
  warmup: Size,
  per_phase: Int,
) {
  var recorded = profile.record(program, interval_size, limit) catch _ { return }
  chosen = slices_of(recorded, 5, 0.0, per_phase, warmup)
  for taken in snapshots_of(program, edit recorded, chosen) {
    var plain = Machine.new(program)
    _ = plain_interval(program, edit plain, taken.start.executed - warmup)
    expect plain_warmth(program, edit plain, taken.start.executed).matches(taken.warmth)
  }
}

test "each snapshot has the warmth of a plain run, even if warm-ups overlap" (
  seed: u64,
  size: u8,
  warmup: u16,
  extra: u8,
) {
  expect_plain_warmth(application_of(seed), Int(size) + 1, 2000, warmup % 1500, 1 + extra % 4)
}

test "each snapshot has the warmth of a plain run, however many branches that has" {
  expect_plain_warmth(application_of(each(1, 2, 3)), 9000, 300_000, 200_000, each(1, 3))
}

// Goes round and round 64 lines, and has a checkpoint every 16,384 instructions.
fn scan() -> Program {
  assembler.assemble("""
    .memory 512
    a: add r1, r1, 8
    and r1, r1, 511
    load r2, r1, 0
    jump a
    """).program
}

test "however warm-ups overlap, the run is recorded no more than twice" (count: u8, reach: u8) {
  var recorded = profile.record(scan(), 1000, 200_000)
  chosen = slices_of(recorded, 1, 0.1, Int(count) + 1, warmup: 1000 * Int(reach))
  wanted = wanted_slices(scan(), recorded, chosen)
  spans = trips_for(wanted, recorded.checkpoints.take_all()).map(trip => {
    :waiting(own, _) = trip else panic("it has begun")
    own[own.size - 1].interval.start - own[0].warm_from
  })

  expect spans.sum() <= 2 * recorded.instructions
}

test "the memory that overlapping warm-ups take is in step with the snapshots" {
  (count, warmup) = (each(100, 200), each(5000, 30_000, 60_000))
  allocated = [300, warmup].map(reach => {
    var recorded = profile.record(scan(), 300, 60_000)
    chosen = slices_of(recorded, 1, 0.1, count, warmup: reach)
    sim.bytes_allocated(() => { _ = snapshots_of(scan(), edit recorded, chosen) })
  })

  expect allocated[1] <= 2 * allocated[0]
}

fn snapshots_of(program: Program, edit recorded: Profile, chosen: Slicing) -> List<Snapshot> {
  var all = List<Snapshot>()
  each_snapshot(program, edit recorded, chosen, taken => taken, taken => all.push(taken))
  all.sorted_by(taken => (taken.label.phase, taken.label.group))
}
