import ./helpers { blank_interval }

// Interval i runs 100 + i instructions. Each phase's first interval is called typical.
fn chosen_from(of_interval: [Size], per_phase: SliceCount) -> Slicing {
  intervals = List.filled_by(of_interval.size, i => blank_interval(100 + i))
  typical = List.filled_by(Set.of(of_interval).size, phase => {
    Size(of_interval.find(phase) else panic("a phase was skipped"))
  })

  choose(intervals, Phases { of_interval, typical, is_capped: false }, per_phase, warmup: 0)
}

fn intervals_picked(count: Size, per_phase: SliceCount) -> List<Size> {
  chosen_from(List.filled(count, Size(0)), per_phase).slices.map(slice => slice.interval)
}

test "a phase is cut into groups in run order, whatever comes between" {
  chosen = chosen_from([0, 1, 0, 0, 2, 0, 0, 1], 2)
  expect chosen.sampling.interval_counts == [5, 2, 1]
    and chosen.of_interval == [0, 2, 0, 1, 4, 1, 1, 3]
  expect chosen.slices == [
    Slice { phase: 0, group: 0, interval: 2, weight: 202 },
    Slice { phase: 0, group: 1, interval: 3, weight: 314 },
    Slice { phase: 1, group: 0, interval: 1, weight: 101 },
    Slice { phase: 1, group: 1, interval: 7, weight: 107 },
    Slice { phase: 2, group: 0, interval: 4, weight: 104 },
  ]
}

test "each slice is at another place in its group" {
  expect intervals_picked(4001, 4) == [618, 1236, 2854, 3472]
}

test "the run's last interval is a slice only if it's alone in its group" {
  expect intervals_picked(6, 3) == [1, 2, 4]
  expect intervals_picked(3, Int.max_value()) == [0, 1, 2]
}

// This follows the rule's own words, which count from 1.
test "the slices are those of a plain model" (draws: List<u8>, extra: u8) {
  var seen = List<u8>()
  for draw in [0] + draws { seen.push_unique(draw % 4) }
  of_interval = ([0] + draws).map(draw => Size(seen.find(draw % 4) else panic("it was seen")))
  n = 2 + Int(extra % 9)

  var expected = List<Slice>()
  for phase in 0..seen.size {
    var left = List.filled_by(of_interval.size, i => Size(i)).filter(i => of_interval[i] == phase)
    (m, k) = (left.size, min(n, left.size))
    for j in 1..=k {
      var group = List<Size>()
      while m - left.size < j * m / k { group.push(left.remove(0)) }
      candidates = group.filter(i => i != of_interval.size - 1 or group.size == 1)
      interval = candidates[candidates.size * (618 * j).floor_mod(1000) / 1000]
      expected.push(Slice { phase, group: j - 1, interval, weight: group.sum(i => 100 + i) })
    }
  }

  expect chosen_from(of_interval, n).slices == expected
}
