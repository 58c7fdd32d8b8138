// Sorts a run's intervals into phases, and picks a weighted slice for each phase.
import ./cluster { Point }
import ./profile { Interval }
import ./signature { Signature, squared_distance }

// The interval that stands in for a phase, and how many instructions the whole phase ran.
pub data Slice { interval: Size, weight: Int }

// Phases are numbered from 0 in the order that they first appear, and each has one slice.
pub data Phases { of_interval: List<Size>, slices: List<Slice> }

pub fn find(intervals: [Interval], max_phases: Int, tolerance: F64) -> Phases {
  require intervals.size > 0, max_phases > 0

  // Every interval is in a phase that has a slice, and that slice is from the phase itself.
  claim result.of_interval.size == intervals.size
  claim every phase in result.of_interval { phase < result.slices.size }
  claim every phase, slice in result.slices { result.of_interval.get(slice.interval) == phase }

  // Each slice weighs what its phase ran, and together they weigh what the run did.
  claim every phase, slice in result.slices {
    slice.weight == ran_in(phase, intervals, result.of_interval, intervals.size)
  }

  claim result.slices.sum(slice => slice.weight) == intervals.sum(each => each.instructions)

  // Intervals that look the same are never split between phases.
  claim every i in 0..intervals.size {
    every j in 0..intervals.size {
      if identical(intervals[i].signature, intervals[j].signature) {
        result.of_interval[i] == result.of_interval[j]
      }
    }
  }

  centers = cluster.find_centers(intervals.size, i => {
    Point { at: intervals[i].signature, weight: F64(intervals[i].instructions) }
  }, max_phases, tolerance)

  nearest = intervals.map(interval => cluster.nearest(centers, interval.signature))
  used = in_order_of_appearance(nearest)
  of_interval = nearest.map(center => Size(used.find(center) else panic("a center is missing")))
  weights = weigh(intervals, of_interval, used.size)
  slices = List.filled_by(used.size, phase => Slice {
    interval: most_typical(intervals, of_interval, phase, centers[used[phase]]),
    weight: weights[phase],
  })

  Phases { of_interval, slices }
}

// How many instructions the phase ran in the first `count` intervals.
spec fn ran_in(phase: Int, intervals: [Interval], of_interval: [Size], count: Int) -> Int {
  if count <= 0 { return 0 }
  own = if of_interval.get(count - 1) == phase {
    intervals.get(count - 1)?.instructions else 0
  } else {
    0
  }

  ran_in(phase, intervals, of_interval, count - 1) + own
}

fn in_order_of_appearance(numbers: [Size]) -> List<Size> {
  var seen = List<Size>()
  for number in numbers { seen.push_unique(number) }
  seen
}

// Returns how many instructions each phase ran.
fn weigh(intervals: [Interval], of_interval: [Size], phase_count: Size) -> List<Int> {
  claim result.size == phase_count
  claim result.sum() == intervals.sum(each => each.instructions)
  claim every phase, weight in result {
    weight == ran_in(phase, intervals, of_interval, intervals.size)
  }

  var weights = List.filled(phase_count, 0)
  for i, interval in intervals { weights[of_interval[i]] += interval.instructions }

  weights
}

// Returns the phase's interval that's nearest its center.
fn most_typical(
  intervals: [Interval],
  of_interval: [Size],
  phase: Size,
  center: Signature,
) -> Size {
  claim of_interval.get(result) == phase

  var members = List<Size>()
  for i, its_phase in of_interval {
    if its_phase == phase { members.push(i) }
  }

  // The run's last interval can be very short, so it's only used if it's alone.
  if members.size > 1 and members.last() == intervals.size - 1 { members.pop() }

  // A steady loop gives many ties. The first of them would run with cold caches, unlike the rest.
  distance = members.map(i => squared_distance(intervals[i].signature, center)).min()
  members.retain(i => distance == squared_distance(intervals[i].signature, center))
  members[members.size / 2]
}
