// Times slices in detail, and scales them up to the whole run by their weights.
import ./snapshot { Flaw, Label, Row, Run, Snapshot }
import ./timing { Design, Timing }

// `cold_cycles` is the price of the loads that may have missed only because the warm-up was short.
pub data TimedSlice { label: Label, start: Size, cycles: Int, cold_cycles: Size = 0 }

pub simd fn time_slice(saved: Snapshot, design: Design) -> TimedSlice fails Flaw {
  claim if succeeds {
    result.label == saved.label and result.start == saved.start.executed
  }

  var core = saved.warmth.core(design), cold_loads = 0
  saved.replay(step => {
    if core.issue(step) { cold_loads += 1 }
  })

  // If the warm-up reaches back to the run's start, an empty place was empty in the real run too.
  // Snapshot formats 1 and 2 don't say how far it reaches.
  start = saved.start.executed
  is_partial = saved.label.run.sampling is some(sampling) and start > sampling.warmup
  cold_cycles = if is_partial { cold_loads * design.memory_cycles } else { 0 }
  TimedSlice { label: saved.label, start, cycles: core.cycle, cold_cycles }
}

// What the whole group would take, if the slice takes `cycles`.
fn TimedSlice.scaled(self, cycles: Int) -> Int? {
  claim if result is some(scaled) { scaled == @at_full_weight(cycles) }
  claim (result is none) == not fits(@at_full_weight(cycles))

  cycles.mul_div(@label.weight, @label.instructions, :half_even)
}

// The whole number that's nearest to cycles * weight / instructions, or the even one of two.
spec fn TimedSlice.at_full_weight(self, cycles: Int) -> Int {
  // It's never more than half a cycle from the slice's own pace.
  claim 2 * (result * @label.instructions - cycles * @label.weight).abs() <= @label.instructions

  // A slice that's the whole of its group counts for just what it took.
  claim if @label.weight == @label.instructions { result == cycles }

  below = (cycles * @label.weight).floor_div(@label.instructions)
  excess = 2 * (cycles * @label.weight - below * @label.instructions) - @label.instructions
  if excess > 0 or (excess == 0 and below % 2 != 0) { below + 1 } else { below }
}

spec fn fits(number: Int) -> Bool { Int.min_value() <= number <= Int.max_value() }

pub table Unusable | message: Str {
  not_one_run      | "the snapshots aren't the complete set from one run"
  too_many_cycles  | "the estimate doesn't fit in 64 bits"
}

// The slices have to be in the order of their phases, and then of their groups.
pub fn whole_run(slices: [TimedSlice]) -> Timing fails Unusable {
  // There's an estimate only for a complete set, and such a set is never called incomplete.
  claim if succeeds {
    is_complete(slices) and result.instructions == slices[0].label.run.instructions
  }

  claim if fails :not_one_run { not is_complete(slices) }
  claim if succeeds {
    result.cycles == slices.sum(slice => slice.at_full_weight(slice.cycles))
  }

  // It's only called too large if it is.
  claim if fails :too_many_cycles and slices.all(slice => slice.cycles >= 0) {
    slices.sum(slice => slice.at_full_weight(slice.cycles)) > Int.max_value()
  }

  run = (slices.first() else fail :not_one_run).label.run
  var instructions = 0, cycles = 0, next: Row? = snapshot.first_row
  for done, slice in slices {
    invariant every each in slices[..done] { each.label.run == run }
    invariant every at in 0..done - 1 { may_follow(slices[at].label, slices[at + 1].label.row()) }
    invariant if done == 0 {
      next == snapshot.first_row
    } else {
      slices[0].label.row() == snapshot.first_row and may_follow(slices[done - 1].label, next)
    }

    invariant if next is some(row) {
      row.phase < run.phase_count and row.group < groups_in(run, row.phase)
    }

    label = slice.label
    proof is_next_row(slices, done, next)
    if label.run != run or next != label.row() { fail :not_one_run }
    next = run.row_after(label.row())
    instructions = instructions.checked_add(label.weight) else fail :not_one_run
    scaled = slice.scaled(slice.cycles) else fail :too_many_cycles
    cycles = cycles.checked_add(scaled) else fail :too_many_cycles
  }

  if next is not none or instructions != run.instructions { fail :not_one_run }
  Timing { instructions, cycles }
}

// Whether the cold loads, scaled as the cycles are, come to more than 5% of the estimate.
pub fn is_too_cold(slices: [TimedSlice], whole: Timing) -> Bool {
  require whole.cycles >= 0

  claim result
    == (100 * slices.sum(slice => slice.at_full_weight(slice.cold_cycles)) > 5 * whole.cycles)

  // Nothing need wait for a load, so their price can overflow though the estimate doesn't.
  var allowed = whole.cycles / 20
  for done, slice in slices {
    invariant 0
      <= allowed
      == whole.cycles / 20 - slices[..done].sum(each => each.at_full_weight(each.cold_cycles))

    cold = slice.scaled(slice.cold_cycles) else return true
    if cold > allowed { return true }
    allowed -= cold
  }

  false
}

// Whether there's one slice for each group of one run, in order, and their weights add up to that
// run.
spec fn is_complete(slices: [TimedSlice]) -> Bool {
  first = slices.first() else return false
  run = first.label.run
  (first.label.phase, first.label.group) == (0, 0)
    and slices.sum(slice => slice.label.weight) == run.instructions
    and every at, slice in slices {
      slice.label.run == run and may_follow(slice.label, slices.get(at + 1)?.label.row())
    }
}

// Whether `next` is the row after `label`, or there's none after the last group of the last phase.
spec fn may_follow(label: Label, next: Row?) -> Bool {
  is_phase_done = label.group + 1 == groups_in(label.run, label.phase)
  after = next else return is_phase_done and label.phase + 1 == label.run.phase_count
  if is_phase_done {
    after.phase == label.phase + 1 and after.phase < label.run.phase_count and after.group == 0
  } else {
    after.phase == label.phase and after.group == label.group + 1
  }
}

// Only one row can follow another, so a complete set has the one that's expected.
proof fn is_next_row(slices: [TimedSlice], at: Size, next: Row?) {
  require at < slices.size
  require if at == 0 { next == snapshot.first_row } else { may_follow(slices[at - 1].label, next) }

  claim if is_complete(slices) { next == slices[at].label.row() }
}

spec fn groups_in(run: Run, phase: Int) -> Int {
  sampling = run.sampling else return 1
  min(sampling.per_phase, sampling.interval_counts.get(phase) else 0)
}
