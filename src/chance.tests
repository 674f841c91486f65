expect stray_chance(0, 30s, 150ms) == 0.0
expect stray_chance(100, 30s, 150ms).is_near(0.632, 0.001)

// Three tossed coins give at least one head 7 times in 8, two heads 4 times, and three heads once.
test arrivals_to_stand_out {
  [0.5, 0.5, 0.5], 1.0   => 4
  [0.5, 0.5, 0.5], 0.875 => 5
  [0.5, 0.5, 0.5], 0.87  => 6
  [0.5, 0.5, 0.5], 0.125 => 7
  [0.5, 0.5, 0.5], 0.12  => 8
  [], 0.01               => 5
}

test "a quiet channel raises the bar by nothing, and one that never stops by one arrival" {
  expect arrivals_to_stand_out([0.0, 0.0, 0.0], 0.01) == 5
  expect arrivals_to_stand_out([0.0, 1.0, 0.0], 0.01) == 6
}
