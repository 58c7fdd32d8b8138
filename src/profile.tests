import ./assembler
import ./helpers { SourceLine, plain_interval, program_of }

test "the intervals are those of a plain run" (lines: List<SourceLine>, size: u8, limit: u8) {
  program = program_of(lines)
  (interval_size, end) = (Int(size) + 1, 4 * Int(limit) + 1)
  profile = record(program, interval_size, end) catch _ { return }  // runner.tests covers faults.

  var plain = Machine.new(program)
  for interval in profile.intervals {
    expect interval.start == plain.executed
    expected = plain_interval(program, edit plain, min(interval_size, end - plain.executed))
    expect interval.instructions == expected.pcs.size > 0
  }

  expect profile.instructions == plain.executed
  expect plain.is_halted or plain.executed >= end
}

test "a run that halts has an answer, and a short last interval" {
  program = assembler.assemble("add r1, r1, 1\nblt r1, 5, 0\nhalt r1").program
  profile = record(program, 3, none)
  expect profile.intervals.map(interval => interval.instructions) == [4, 4, 3]
  expect profile.intervals.all(interval => interval.busiest_block == 0)
  expect profile.answer == 5 and record(program, 3, 6).answer is none
}
