expect stray_chance(0, 30s, 150ms) == 0.0
expect stray_chance(100, 30s, 150ms).is_near(0.632, 0.001)
expect pattern_count(2s, 250ms) == 512.0
expect pattern_count(0s, 250ms) == 1.0

// Three tossed coins give at least one head 7 times in 8, two heads 4 times, and three heads once.
// In two tries, they give three heads 15 times in 64.
test arrivals_to_stand_out {
  [0.5, 0.5, 0.5], 1.0, 1.0  => 1
  [0.5, 0.5, 0.5], 1.0, 0.88 => 2
  [0.5, 0.5, 0.5], 1.0, 0.87 => 3
  [0.5, 0.5, 0.5], 1.0, 0.13 => 4
  [0.5, 0.5, 0.5], 1.0, 0.12 => 5
  [0.5, 0.5, 0.5], 2.0, 0.24 => 4
  [0.5, 0.5, 0.5], 2.0, 0.23 => 5
  [], 1.0, 0.01              => 2
}

test "a quiet channel raises the bar by nothing, and one that never stops by one arrival" {
  expect arrivals_to_stand_out([0.0, 0.0, 0.0], 500.0, 0.01) == 2
  expect arrivals_to_stand_out([0.0, 1.0, 0.0], 500.0, 0.01) == 3
}
