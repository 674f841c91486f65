import ./volcano { origin_at }

test compass_point {
  0   => "N"
  22  => "N"
  23  => "NE"
  180 => "S"
  337 => "NW"
  338 => "N"
}

test "a swarm that rises in one place" {
  origins = List.filled_by(3, i => origin_at(3600.0 * F64(i), -0.001, 2.0, 6.0 - 1.5 * F64(i)))
  expect drift_summary(origins, "") == """
    3 quakes in 2:00:00
      from      east 0.00, north 2.00, depth 6.00 km
      to        east 0.00, north 2.00, depth 3.00 km
      position  no clear drift (0.00 ± 0.00 km)
      depth     3.00 ± 0.00 km upward, at 1.500 km/h

    """
}

test "a swarm that sinks to the west" {
  origins = List.filled_by(3, i => origin_at(900.0 * F64(i), -F64(i), 0.0, 1.0 + 0.25 * F64(i)))
  expect drift_summary(origins, "").lines()[3..5] == [
    "  position  2.00 ± 0.00 km to the W (270°), at 4.000 km/h",
    "  depth     0.50 ± 0.00 km downward, at 1.000 km/h",
  ]
}

expect drift_summary(List.filled(3, origin_at(0.0, 0.0, 0.0, 1.0)), "")
  == "3 quakes at one moment, so it has no drift\n"
