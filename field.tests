test width_of {
  0, 1   => 1
  0, 7   => 3
  0, 8   => 4
  0, 31  => 5
  1, 5   => 3
  16, 17 => 5  // A value is sent as it is, and not as an offset from the lowest.
  0, 0   => 1
  -1, 0  => 1
  -1, 1  => 2
  -8, 7  => 4
  -9, 7  => 5
  -8, 8  => 5
  -8, -5 => 4
}

expect width_of(0, u64.max_value()) == 64
expect width_of(0, i128.max_value()) == 127
expect width_of(i128.min_value(), i128.max_value()) == 128
