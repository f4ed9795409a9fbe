fn shares(margin: Margin, count: Size, total: Size) -> (Int, Int) {
  (low_share(margin, count, total), high_share(margin, count, total))
}

test "a rare kind gets more room for its size than a common one" {
  expect shares(2, 20, 100) == (132, 291)
  expect shares(2.5, 35, 50) == (523, 833)
  expect shares(2.5, 2, 50) == (8, 175)
}

test "a share that's exactly the margin away is far enough" {
  expect shares(2, 40, 100) == (307, 500)
  expect shares(2, 60, 100) == (500, 693)
}

test "none of the sample, or all of it, leaves room on one side" {
  expect shares(1.96, 0, 20) == (0, 162)
  expect shares(1.96, 20, 20) == (838, 1000)
  expect shares(5, 0, 1) == (0, 962)
}

test "a huge sample still gets the next 0.1% on each side" {
  expect shares(0.01, 500_000_000_000, 1_000_000_000_000) == (499, 501)
  expect shares(5, 1_000_000_000_000, 3_000_000_000_000) == (333, 334)
  expect shares(0.01, 1, 1_000_000) == (0, 1)
  expect shares(0.01, 999_999, 1_000_000) == (999, 1000)
}

test "the shares are the textbook's Wilson interval, rounded outward" (
  margin: Margin,
  count: u16,
  others: u16,
) {
  total = max(Int(count) + others, 1)
  (z, n, s) = (F64(margin.units) / 100.0, F64(total), F64(count) / F64(total))
  scale = 1000.0 / (1.0 + z * z / n)
  middle = scale * (s + z * z / (2.0 * n))
  reach = scale * z * (s * (1.0 - s) / n + z * z / (4.0 * n * n)).sqrt()

  (low, high) = shares(margin, count, total)
  for rounding in [middle - reach - F64(low), F64(high) - middle - reach] {
    expect -1e-9 <= rounding <= 1.0 + 1e-9  // The floats may be off by that much.
  }
}
