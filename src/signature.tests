fn spread_over(first: Int, count: Int, runs: Size = 5) -> Signature {
  of(List.filled_by(count, i => BlockCount { pc: u32(first + i), size: 3, runs }))
}

test "only the mix of blocks matters, and not how long it ran" {
  expect spread_over(0, 4, runs: 1) == spread_over(0, 4, runs: 1000)
}

test "a block counts for its instructions" {
  long = [BlockCount { pc: 0, size: 6, runs: 1 }, BlockCount { pc: 9, size: 2, runs: 1 }]
  often = [BlockCount { pc: 0, size: 1, runs: 6 }, BlockCount { pc: 9, size: 2, runs: 1 }]
  expect of(long) == of(often)
}

test "different code is far apart, whether it has few blocks or many" {
  count = each(1, 10, 1000)
  distances = List.filled_by(20, i => {
    squared_distance(spread_over(2 * i * count, count), spread_over((2 * i + 1) * count, count))
  })

  expect distances.all(distance => distance > 0.5)
  expect 1.6 < distances.sum() / 20.0 < 2.4
}

test "code that mostly overlaps is close" {
  expect squared_distance(spread_over(0, 100), spread_over(1, 100)) < 0.05
}
