test seconds {
  0           => "0s"
  10_000_000  => "10s"
  1_050_000   => "1.05s"
  -1          => "-0.000001s"
  -61_250_000 => "-61.25s"
}

test "bounds are rounded outward, and the correction to the nearest step" {
  known = Disagreement { other: 0, least: -1001, most: 1001, assumed: -501 }
  expect Precision.milliseconds.round(known)
    == Disagreement { other: 0, least: -2000, most: 2000, assumed: -1000 }
  expect Precision.microseconds.round(known) == known
  expect Precision.milliseconds.nearest(each(500, 1499)) == 1000
}
