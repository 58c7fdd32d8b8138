// Times slices in detail, and scales them up to the whole run by their weights.
import ./snapshot { Flaw, Label, Snapshot }
import ./timing { Design, Timing }

pub data TimedSlice { label: Label, start: Size, cycles: Int }

pub simd fn time_slice(saved: Snapshot, design: Design) -> TimedSlice fails Flaw {
  claim if succeeds {
    result.label == saved.label and result.start == saved.start.executed
  }

  var core = saved.warmth.core(design)
  saved.replay(step => core.issue(step))
  TimedSlice { label: saved.label, start: saved.start.executed, cycles: core.cycle }
}

// What the whole phase would take at the slice's pace.
fn TimedSlice.scaled_cycles(self) -> Int? {
  claim if result is some(scaled) { scaled == @at_full_weight() }
  claim (result is none) == not fits(@at_full_weight())

  @cycles.mul_div(@label.weight, @label.instructions, :half_even)
}

// The whole number that's nearest to cycles * weight / instructions, or the even one of two.
spec fn TimedSlice.at_full_weight(self) -> Int {
  // It's never more than half a cycle from the slice's own pace.
  claim 2 * (result * @label.instructions - @cycles * @label.weight).abs() <= @label.instructions

  // A slice that's the whole of its phase counts for just what it took.
  claim if @label.weight == @label.instructions { result == @cycles }

  below = (@cycles * @label.weight).floor_div(@label.instructions)
  excess = 2 * (@cycles * @label.weight - below * @label.instructions) - @label.instructions
  if excess > 0 or (excess == 0 and below % 2 != 0) { below + 1 } else { below }
}

spec fn fits(number: Int) -> Bool { Int.min_value() <= number <= Int.max_value() }

pub table Unusable | message: Str {
  not_one_run      | "the snapshots aren't the complete set from one run"
  too_many_cycles  | "the estimate doesn't fit in 64 bits"
}

// The slices have to be in the order of their phases.
pub fn whole_run(slices: [TimedSlice]) -> Timing fails Unusable {
  // There's an estimate only for a complete set, and such a set is never called incomplete.
  claim if succeeds {
    is_complete(slices) and result.instructions == slices[0].label.run.instructions
  }

  claim if fails :not_one_run { not is_complete(slices) }
  claim if succeeds { result.cycles == slices.sum(slice => slice.at_full_weight()) }

  // It's only called too large if it is.
  claim if fails :too_many_cycles and slices.all(slice => slice.cycles >= 0) {
    slices.sum(slice => slice.at_full_weight()) > Int.max_value()
  }

  run = (slices.first() else fail :not_one_run).label.run
  if slices.size != run.phase_count { fail :not_one_run }

  var instructions = 0, cycles = 0
  for phase, slice in slices {
    label = slice.label
    if label.run != run or label.phase != phase { fail :not_one_run }
    instructions = instructions.checked_add(label.weight) else fail :not_one_run
    scaled = slice.scaled_cycles() else fail :too_many_cycles
    cycles = cycles.checked_add(scaled) else fail :too_many_cycles
  }

  if instructions != run.instructions { fail :not_one_run }
  Timing { instructions, cycles }
}

// Whether there's one slice for each phase of one run, and their weights add up to that run.
spec fn is_complete(slices: [TimedSlice]) -> Bool {
  first = slices.first() else return false
  run = first.label.run
  slices.size == run.phase_count
    and slices.sum(slice => slice.label.weight) == run.instructions
    and every phase, slice in slices { slice.label.run == run and slice.label.phase == phase }
}
