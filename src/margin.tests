import ./helpers { set_of }

fn margin_of(slices: [TimedSlice]) -> Margin {
  of(slices, estimate.whole_run(slices)) else panic("there's no margin")
}

test "the margin is twice the root of the phases' variances" {
  // The V's are 2000² × 4.5 × 1/4, 0 and 2000² × 8 × 1/4, whose sum is 12,500,000.
  found = margin_of(set_of(2, [(4, [10, 40]), (2, [10, 90]), (4, [10, 50])]))
  expect found.percent.to_fixed(6) == "33.671751" and found.widest_phase == 2
}

test "there's no margin with one slice of each phase" {
  slices = set_of(1, [(4, [10])])
  expect of(slices, estimate.whole_run(slices)) is none
}

test "a tie goes to the lowest phase, however the paces would round" (a: u16, b: u16, gap: u8) {
  (low, high) = (Int(a) + 10, Int(b) + 10)
  slices = set_of(3, [
    (9, [10, 10, 10]),
    (7, [low, low + gap, low + 1]),
    (7, [high + 1, high, high + gap]),
  ])

  expect margin_of(slices).widest_phase == 1
}

test "a variance is that of the plain formula" (draws: List<(u16, u8)>, spare: u8) {
  timed = [(u16(7), u8(0)), (u16(90), u8(3))] + draws
  (k, m) = (timed.size, timed.size + spare)
  var own = set_of(k, [(m, timed.map(each => Int(each.0)))])
  for at, (_, length) in timed { own[at].label.instructions = 1 + length % 8 }

  paces = own.map(slice => F64(slice.cycles) / F64(slice.label.instructions))
  mean = paces.sum() / F64(k)
  s = paces.map(pace => (pace - mean).powi(2)).sum() / F64(k - 1)
  expected = F64(1000 * k).powi(2) * s * (1.0 / F64(k) - 1.0 / F64(m))
  expect (variance(own, m) - expected).abs() <= 1e-9 * expected
}
