test seconds {
  0           => "0s"
  10_000_000  => "10s"
  1_050_000   => "1.05s"
  -1          => "-0.000001s"
  -61_250_000 => "-61.25s"
}

test utc_offset {
  0       => "+00:00"
  19_800  => "+05:30"
  -1800   => "-00:30"
  -28_800 => "-08:00"
  -2670   => "-00:44:30"
}

test "bounds are rounded outward, and a correction up" {
  known = Disagreement { other: 0, least: -1001, most: 1001 }
  expect Precision.milliseconds.round(known) == Disagreement { other: 0, least: -2000, most: 2000 }
  expect Precision.microseconds.round(known) == known
  expect Precision.milliseconds.as_applied(each(-1999, -1000)) == -1000
  expect Precision.milliseconds.as_applied(each(1, 1000)) == 1000
}
