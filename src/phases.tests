import ./helpers { SourceLine, blank_interval, plain_interval, program_of }
import ./machine { Machine }
import ./slicing { Slice }

// Makes intervals from their lengths, and their places along one axis.
fn along_a_line(points: [(Int, F32)]) -> List<Interval> {
  points.map(((instructions, place)) => {
    var interval = blank_interval(instructions)
    interval.signature[0] = place
    interval
  })
}

test "phases are numbered as they appear, and their slices are nearest their centers" {
  intervals = along_a_line([(10, 5.0), (11, 0.0), (12, 5.1), (13, 5.2), (14, 0.1), (15, 5.1)])
  found = find(intervals, 2, 0.0)
  expect found == Phases { of_interval: [0, 1, 0, 0, 1, 0], typical: [2, 4], is_capped: true }
  expect slicing.choose(intervals, found, 1, warmup: 0).slices == [
    Slice { phase: 0, group: 0, interval: 2, weight: 50 },
    Slice { phase: 1, group: 0, interval: 4, weight: 25 },
  ]
}

test "a tie goes to the middle interval" {
  expect find(along_a_line(List.filled(6, (10, F32(1)))), 5, 0.1).typical[0] == 3
}

test "the last interval is a slice only if it's alone in its phase" {
  expect find(along_a_line([(10, 0.0), (10, 2.0), (1, 1.0)]), 1, 0.0).typical[0] != 2
  expect find(along_a_line([(10, 0.0), (1, 1.0)]), 2, 0.0).typical[1] == 1
}

test "the rules hold of a plain run" (
  lines: List<SourceLine>,
  size: u8,
  most: u8,
  is_strict: Bool,
) {
  program = program_of(lines)
  (interval_size, max_phases) = (Int(size % 32) + 1, Int(most % 8) + 1)
  run = profile.record(program, interval_size, 500) catch _ { return }
  phases = find(run.intervals, max_phases, if is_strict { 0.0 } else { 0.1 })
  slices = slicing.choose(run.intervals, phases, 1, warmup: 0).slices

  var plain = Machine.new(program), weights = List.filled(slices.size, 0)
  var phase_by_counts = Map<List<(Int, Int)>, Int>()
  for phase in phases.of_interval {
    interval = plain_interval(program, edit plain, min(interval_size, 500 - plain.executed))
    counts = interval.block_runs.map((pc, runs) => (pc, runs)).sorted()
    expect phase_by_counts.get_or_insert(counts, phase) == phase
    weights[phase] += interval.pcs.size
  }

  expect slices.map(slice => slice.weight) == weights and weights.sum() == plain.executed
  expect plain.is_halted or plain.executed >= 500
  expect slices.size <= max_phases
  for phase, slice in slices { expect phases.of_interval[slice.interval] == phase }
}
