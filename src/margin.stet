// How far an estimate may be off, judging by how much each phase's slices differ.
import big { Integer }
import ./estimate { TimedSlice }
import ./timing { Timing }

// `widest_phase` is the one that adds most to it, or the first of a tie.
pub data Margin { percent: F64, widest_phase: Size }

// The slices have to be a complete set, and `whole` their estimate. There's no margin unless
// several slices of each phase were asked for.
pub fn of(slices: [TimedSlice], whole: Timing) -> Margin? {
  sampling = try slices[0].label.run.sampling
  if sampling.per_phase == 1 { return none }

  variances = slices
    .chunks_by(slice => slice.label.phase)
    .map(own => { variance(own, sampling.interval_counts[own[0].label.phase]) })

  Margin {
    percent: 100.0 * 2.0 * variances.sum().sqrt() / F64(whole.cycles),
    widest_phase: variances.find_max_by(each => each) else panic("there's no phase"),
  }
}

// The variance of a phase's estimated cycles, from k slices of its m intervals. That's
// W² × S × (1/k − 1/m), where W is its weight, and S the sample variance of the slices' paces.
// It's exact until the last division, so that rounding can't break a tie between phases.
fn variance(own: [TimedSlice], m: Int) -> F64 {
  k = own.size
  if k == m { return 0.0 }

  // The paces add up to sum / scale, and their squares to squares / scale². Slices of one length
  // are added together, which keeps the scale small.
  var sum = Integer.from_int(0), squares = Integer.from_int(0), scale = Integer.from_int(1)
  for alike in own.sorted_by(length_of).chunks_by(length_of) {
    var cycles = Integer.from_int(0), cycles_squared = Integer.from_int(0)
    for slice in alike {
      cycles = cycles.add_int(slice.cycles)
      cycles_squared = cycles_squared.add(Integer.from_int(slice.cycles).pow(2))
    }

    length = length_of(alike[0])
    sum = sum.mul_int(length).add(cycles.mul(scale))
    squares = squares.mul_int(length).mul_int(length).add(cycles_squared.mul(scale.pow(2)))
    scale = scale.mul_int(length)
  }

  // S is (k × squares − sum²) / (scale² × k × (k − 1)), and 1/k − 1/m is (m − k) / (k × m).
  weight = Integer.from_int(own.sum(slice => slice.label.weight))
  above = weight.pow(2).mul(squares.mul_int(k).sub(sum.pow(2))).mul_int(m - k)
  below = scale.mul_int(k).pow(2).mul_int(k - 1).mul_int(m)
  above.divide_to_float(below) else panic("one slice stands for several intervals")
}

fn length_of(slice: TimedSlice) -> Int { slice.label.instructions }
