import ./helpers { only_label, set_of }

fn two_slices() -> List<TimedSlice> {
  run = Run { id: 1, instructions: 1100, phase_count: 2 }
  first = Label { run, phase: 0, interval: 4, instructions: 10, weight: 1000 }
  second = Label { run, phase: 1, interval: 2, instructions: 12, weight: 100 }
  [
    TimedSlice { label: first, start: 44, cycles: 25 },
    TimedSlice { label: second, start: 20, cycles: 20 },
  ]
}

test "each slice's pace is applied to its weight" {
  expect whole_run(two_slices()) == Timing { instructions: 1100, cycles: 2500 + 167 }
}

fn scaled(cycles: Int, instructions: Size, weight: Size) -> Int {
  label = only_label(interval: 0, instructions, weight)
  whole_run([TimedSlice { label, start: 0, cycles }]).cycles
}

test "a tie is rounded to the even number, and a large product is exact" {
  expect scaled(3, 2, 3) == 4 and scaled(3, 2, 5) == 8
  expect scaled(100 << 40, 1 << 40, (1 << 55) + 1) == (100 << 55) + 100
}

test "an incomplete or mixed set gives no estimate" {
  slices = two_slices()
  expect whole_run([]) fails :not_one_run
  expect whole_run(slices[..1]) fails :not_one_run
  expect whole_run([slices[0], slices[0]]) fails :not_one_run

  var changed = two_slices()
  changed[1].label.run.id = 2
  expect whole_run(changed) fails :not_one_run

  changed = two_slices()
  changed[1].label.weight = 101
  expect whole_run(changed) fails :not_one_run
}

test "an estimate that overflows is refused" {
  var slices = two_slices()
  slices[0].cycles = Int.max_value() / 2
  expect whole_run(slices) fails :too_many_cycles
}

test "every group of every phase has to be there, even if the weights add up without it" {
  expect whole_run(set_of(2, [(9, [10, 20]), (1, [30]), (2, [40, 50])])).cycles == 15_000
  expect whole_run(set_of(2, [(9, [10]), (2, [40, 50])])) fails :not_one_run
  expect whole_run(set_of(2, [(9, [10, 20]), (2, [40])])) fails :not_one_run
  expect whole_run(set_of(2, [(9, [10, 20, 30]), (2, [40, 50])])) fails :not_one_run

  var swapped = set_of(3, [(9, [10, 20, 30])])
  swapped.swap(1, 2)
  expect whole_run(swapped) fails :not_one_run
}

test "cold loads are too many if they're scaled to more than 5% of the estimate" {
  var slices = set_of(2, [(9, [100, 300])])
  whole = whole_run(slices)
  (slices[0].cold_cycles, slices[1].cold_cycles) = (15, 5)
  expect not is_too_cold(slices, whole)
  expect is_too_cold(slices, Timing { ..whole, cycles: whole.cycles - 1 })

  (slices[1].cold_cycles, slices[1].label.weight) = (1 << 40, 1 << 40)
  expect is_too_cold(slices, whole)
}
