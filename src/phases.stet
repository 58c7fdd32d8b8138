// Sorts a run's intervals into phases, and finds the most typical interval of each.
import ./cluster { Fit, Point }
import ./profile { Interval }
import ./signature { Signature, squared_distance }

// Phases are numbered from 0 in the order that they first appear, and each has a typical interval.
// `is_capped` says that there would be more, but for the limit on their number.
pub data Phases { of_interval: List<Size>, typical: List<Size>, is_capped: Bool }

pub fn find(intervals: [Interval], max_phases: Int, tolerance: F64) -> Phases {
  require intervals.size > 0, max_phases > 0

  // Every interval is in a phase that has a typical interval, which is from the phase itself.
  claim result.of_interval.size == intervals.size
  claim every phase in result.of_interval { phase < result.typical.size }
  claim every phase, interval in result.typical { result.of_interval.get(interval) == phase }

  // Neither end of the run stands for a phase that has an interval between them.
  claim every i in 1..intervals.size - 1 {
    0 < result.typical[result.of_interval[i]] < intervals.size - 1
  }

  // Intervals that look the same are never split between phases.
  claim every i in 0..intervals.size {
    every j in 0..intervals.size {
      if identical(intervals[i].signature, intervals[j].signature) {
        result.of_interval[i] == result.of_interval[j]
      }
    }
  }

  Fit { centers, is_capped } = cluster.find_centers(intervals.size, i => {
    Point { at: intervals[i].signature, weight: F64(intervals[i].instructions) }
  }, max_phases, tolerance)

  nearest = intervals.map(interval => cluster.nearest(centers, interval.signature))
  used = in_order_of_appearance(nearest)
  of_interval = nearest.map(center => Size(used.find(center) else panic("a center is missing")))
  typical = List.filled_by(used.size, phase => {
    most_typical(intervals, of_interval, phase, centers[used[phase]])
  })

  Phases { of_interval, typical, is_capped }
}

fn in_order_of_appearance(numbers: [Size]) -> List<Size> {
  var seen = List<Size>()
  for number in numbers { seen.push_unique(number) }
  seen
}

// Returns the phase's intervals, in the order that they ran.
pub fn members_of(phase: Size, of_interval: [Size]) -> List<Size> {
  claim every i in result { of_interval.get(i) == phase }
  claim every i, its_phase in of_interval {
    if its_phase == phase { result.has(i) }
  }

  claim every a in 0..result.size {
    every b in a + 1..result.size { result[a] < result[b] }
  }

  var members = List<Size>()
  for i, its_phase in of_interval {
    if its_phase == phase { members.push(i) }
  }

  members
}

// Returns the phase's interval that's nearest its center, avoiding the ends of the run.
fn most_typical(
  intervals: [Interval],
  of_interval: [Size],
  phase: Size,
  center: Signature,
) -> Size {
  require of_interval.size == intervals.size

  claim of_interval.get(result) == phase
  claim every i in 1..intervals.size - 1 {
    if of_interval[i] == phase { 0 < result < intervals.size - 1 }
  }

  var members = members_of(phase, of_interval)

  // The run's last interval can be very short, so it's only used if it's alone.
  if members.size > 1 and members.last() == intervals.size - 1 { members.pop() }

  // Its first runs on a cold core, so that's only used if no other is left.
  if members.size > 1 and members[0] == 0 { _ = members.remove(0) }

  // A steady loop gives many ties. The first of them would run with cold caches, unlike the rest.
  distance = members.map(i => squared_distance(intervals[i].signature, center)).min()
  members.retain(i => distance == squared_distance(intervals[i].signature, center))
  members[members.size / 2]
}
