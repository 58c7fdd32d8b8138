// Cuts each phase's intervals into groups, and picks a weighted slice to stand for each group.
import ./phases { Phases }
import ./profile { Interval }
import ./snapshot { Positive, Sampling }

pub type SliceCount = Int where it > 0

// The interval that stands in for a group, and how many instructions the whole group ran. Each
// phase's groups are numbered from 0, in the order that they ran.
pub data Slice { phase: Size, group: Size, interval: Size, weight: Int }

pub data Slicing {
  sampling: Sampling,       // What every snapshot of the run records.
  slices: List<Slice>,      // By phase, and then by group.
  of_interval: List<Size>,  // Which of the slices stands for each interval.
}

// `warmup` has no part in the choice, and is only recorded.
pub fn choose(
  intervals: [Interval],
  found: Phases,
  per_phase: SliceCount,
  warmup: Size,
) -> Slicing {
  require found.of_interval.size == intervals.size
  require found.of_interval.all(phase => phase < found.typical.size)
  require every phase, interval in found.typical { found.of_interval.get(interval) == phase }

  // Every interval is stood for by one slice of its own phase, and each slice stands for itself.
  claim result.of_interval.size == intervals.size
  claim every i, at in result.of_interval { result.slices.get(at)?.phase == found.of_interval[i] }
  claim every at, slice in result.slices { result.of_interval.get(slice.interval) == at }

  // Each slice weighs what its intervals ran, and together they weigh what the run did.
  claim every at, slice in result.slices {
    slice.weight == ran_in(at, intervals, result.of_interval, intervals.size)
  }

  claim result.slices.sum(slice => slice.weight) == intervals.sum(each => each.instructions)

  var slices = List<Slice>(), interval_counts = List<Positive>()
  var of_interval = List.filled(intervals.size, Size(0))
  for phase, typical in found.typical {
    members = phases.members_of(phase, found.of_interval)
    interval_counts.push(members.size)
    count = min(per_phase, members.size)
    var done = 0
    for group in 0..count {
      invariant 0 <= done <= members.size and done == group * members.size / count

      // The earlier phases' intervals have their slices, and so do the first `done` of this one's.
      invariant every i, at in of_interval {
        if found.of_interval[i] < phase or members[..done].has(i) {
          slices.get(at)?.phase == found.of_interval[i]
        }
      }

      invariant every at, slice in slices {
        of_interval.get(slice.interval) == at
          and (found.of_interval[slice.interval] < phase or members[..done].has(slice.interval))
      }

      own = members[done..(group + 1) * members.size / count]
      done += own.size
      assign(edit of_interval, own, slices.size)
      interval = if per_phase == 1 { typical } else { off_beat(own, group, intervals.size - 1) }
      slices.push(Slice { phase, group, interval, weight: 0 })
    }
  }

  for at, weight in weigh(intervals, of_interval, slices.size) { slices[at].weight = weight }
  Slicing { sampling: Sampling { per_phase, interval_counts, warmup }, slices, of_interval }
}

fn assign(edit of_interval: [Size], own: [Size], slice: Size) {
  claim every i, at in of_interval {
    at == if own.has(i) { slice } else { (old of_interval)[i] }
  }

  for i in own { of_interval[i] = slice }
}

// Slices at even steps could fall in with a program's rhythm. So each is further into its group
// than the one before, by the golden ratio, and wraps around.
fn off_beat(own: [Size], group: Size, last_of_run: Int) -> Size {
  claim own.has(result)

  candidates = own.size - Int(own.size > 1 and own.last() == last_of_run)
  own[candidates * (618 * (group + 1) % 1000) / 1000]
}

// How many instructions the slice stands for in the first `count` intervals.
spec fn ran_in(slice: Int, intervals: [Interval], of_interval: [Size], count: Int) -> Int {
  if count <= 0 { return 0 }
  own = if of_interval.get(count - 1) == slice {
    intervals.get(count - 1)?.instructions else 0
  } else {
    0
  }

  ran_in(slice, intervals, of_interval, count - 1) + own
}

// Returns how many instructions each slice stands for.
fn weigh(intervals: [Interval], of_interval: [Size], slice_count: Size) -> List<Int> {
  claim result.size == slice_count
  claim result.sum() == intervals.sum(each => each.instructions)
  claim every slice, weight in result {
    weight == ran_in(slice, intervals, of_interval, intervals.size)
  }

  var weights = List.filled(slice_count, 0)
  for i, interval in intervals { weights[of_interval[i]] += interval.instructions }

  weights
}
