import ./helpers { Line, plain_interval, program_of }

test "each snapshot replays its interval of a plain run" (lines: List<Line>, size: u8, warmup: u8) {
  program = program_of(lines)
  interval_size = Int(size % 32) + 1
  recorded = profile.record(program, interval_size, 500) catch _ { return }
  found = phases.find(recorded.intervals, 4, 0.0)

  var plain = Machine.new(program), expected = List<(Machine, List<Int>)>()
  while not plain.is_halted and plain.executed < 500 {
    start = copy plain
    pcs = plain_interval(program, edit plain, min(interval_size, 500 - plain.executed)).pcs
    expected.push((start, pcs))
  }

  var weights = List.filled(found.slices.size, 0)
  each_snapshot(program, recorded, found, warmup, taken => {
    saved = snapshot.decode(taken.encode())
    var pcs = List<Int>()
    saved.replay(step => pcs.push(step.pc))
    expect (saved.start.machine(), pcs) == expected[saved.label.interval]
    expect saved.label.interval == found.slices[saved.label.phase].interval
    weights[saved.label.phase] += saved.label.weight
  })

  expect weights == found.slices.map(slice => slice.weight) and weights.sum() == plain.executed
}
