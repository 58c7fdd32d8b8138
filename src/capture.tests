import ./assembler
import ./checkpoints { Checkpoints }
import ./helpers { Line, plain_interval, program_of }

test "each snapshot replays its interval of a plain run" (lines: List<Line>, size: u8, warmup: u8) {
  program = program_of(lines)
  interval_size = Int(size % 32) + 1
  recorded = profile.record(program, interval_size, 500) catch _ { return }
  found = phases.find(recorded.intervals, 4, 0.0)

  var plain = Machine.new(program), expected = List<(Machine, List<Int>)>()
  while not plain.is_halted and plain.executed < 500 {
    start = copy plain
    pcs = plain_interval(program, edit plain, min(interval_size, 500 - plain.executed)).pcs
    expected.push((start, pcs))
  }

  var weights = List.filled(found.slices.size, 0)
  each_snapshot(program, recorded, found, warmup, taken => {
    saved = snapshot.decode(taken.encode())
    var pcs = List<Int>()
    saved.replay(step => pcs.push(step.pc))
    (start, expected_pcs) = expected[saved.label.interval]
    (restored, places) = (saved.start.machine(), saved.start.places())
    expect pcs == expected_pcs and Machine { ..restored, memory: start.memory } == start
    for address, word in start.memory {
      if places.find(address) is some(place) { expect restored.memory[place] == word }
    }

    expect saved.label.interval == found.slices[saved.label.phase].interval
    weights[saved.label.phase] += saved.label.weight
  })

  expect weights == found.slices.map(slice => slice.weight) and weights.sum() == plain.executed
}

test "checkpoints change no snapshot" {
  program = assembler.assemble("""
    .memory 2
    up:   add r1, r1, 1
          store r1, r0, 1
          blt r1, 1000, up
    down: sub r1, r1, 1
          load r2, r0, 1
          bne r1, 0, down
          halt r2
    """).program
  recorded = profile.record(program, 50, none)
  without = Profile { ..recorded, checkpoints: Checkpoints.new(2) }
  var skipped = Machine.new(program)
  recorded.checkpoints.skip_toward(edit skipped, 1000)
  expect skipped.executed > 0

  (found, warmup) = (phases.find(recorded.intervals, 4, 0.1), each(0, 100, 4000))
  var quick = List<Snapshot>(), slow = List<Snapshot>()
  each_snapshot(program, recorded, found, warmup, taken => quick.push(taken))
  each_snapshot(program, without, found, warmup, taken => slow.push(taken))
  expect quick.size >= 2 and quick == slow
}
